// How much the command prints, for one number or for a table.
pub type Form =
  | full        // a report, or a table with a header, rows and closing lines
  | counts      // only the count, or rows with only the numbers and their counts
  | remainders  // the same, with the count's remainders in its place
  | summary     // only a table's closing lines
