// A result is `open` until all that it needs has been entered.
pub table Verdict | label: Str {
  passed          | "Pass"
  too_close       | "Too close to call"
  failed          | "Fail"
  open            | "Not measured"
}
