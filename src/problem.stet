// A fault in one of the secretary's files, which stops the run.
pub data Problem { file: Text, line_number: Int? = none, message: Text }

pub fn Problem.describe(self) -> Text {
  if @line_number is some(number) { "{@file}:{number}: {@message}" } else { "{@file}: {@message}" }
}
