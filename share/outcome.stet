// How a case ended.
pub table Outcome | title: Str {
  approved        | "The home was approved"
  fell_through    | "The home fell through"
  expired         | "The voucher ran out"
  mistake         | "The case was opened by mistake"
}
