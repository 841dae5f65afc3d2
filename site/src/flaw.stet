// Why something can't be taken for a finished dress. Each reason ends a sentence.
pub table Flaw | reason: Str {
  not_a_dress  | "it isn't a dress that was saved from this page"
  damaged      | "it's damaged"
  salt_on_wax  | "it has salt touching wax"
  unheld_salt  | "it has salt that a lift would drop"
  bad_counts   | "its counts of specks are negative, or come to more than 10,000"
}
