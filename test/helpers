dd_reader=$(cd "$(dirname "$0")/../readers" && pwd)/dd.sh

# Runs a command, keeps what it prints in the file out, and checks its exit code and some text.
check() {
  expected_code=$1 text=$2
  shift 2
  code=0
  "$@" > out 2>&1 || code=$?
  if [ "$code" != "$expected_code" ] || ! grep -qF -- "$text" out; then
    echo "$*: expected $expected_code and '$text', but got $code: $(cat out)"
    exit 1
  fi
}

# Runs a command under a limit on file size, which is given in bytes.
under_size_limit() (ulimit -f $(($1 / 512)) && shift && "$@")

eventually() {
  for _ in $(seq 600); do
    if "$@"; then return; fi
    sleep 0.05
  done
  echo "never happened: $*"
  exit 1
}
