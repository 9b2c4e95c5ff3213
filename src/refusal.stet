// The reasons for refusing a whole folder.

pub table Refusal | message: LogLine {
  not_set_up      | "there's no capture in that folder, so run init first"
  taken           | "that folder already holds a capture, or part of one"
  in_use          | "that capture is in use by another run, or by its reader"
  image_changed   | "the image is missing or has changed size, so the map no longer describes it"
  cut_short       | "the map has lost its end or its tally, as in an unfinished copy of the folder"
}

pub Refusal is Shown {
  fn text(self) -> LogLine { @message }
}
