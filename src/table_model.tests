// A model of a table, which is put together from the reports of its numbers. It shares no code with
// the real one.
import random
import sim
import server/scenarios { run_command }
import ./main { with_tool }
import ./tabulation { table_of }

// What a run on one number reports.
data Report {
  number: Int,
  count: Text = "",
  digits: Text = "",
  terms: Text = "0",
  terms_given_up: Text? = none,
  bits: Int = 0,
  remainders: List<Text> = [],
}

fn run_alone(number: Int, options: Str) -> Report {
  var found = Report { number }
  for line in run_command("{number} {options}").stdout.lines() {
    match line.replace(",", "").words().list() {
      [_, "=", count] => found.count = count
      ["It", "has", digits, _] => found.digits = digits
      [_, "mod", _, "=", remainder] => found.remainders.push(remainder)
      ["With", "only", terms, ..] => found.terms_given_up = terms
      ["The", "tail", "after", terms, ..] => found.terms = terms
      ["Precision", "spent:", bits, ..] => found.bits = bits.to_int() else panic("not a number")
      else => {}
    }
  }

  found
}

fn closing_lines(reports: [Report], moduli: [Int]) -> Text {
  var lines = List<Text>()
  for at, modulus in moduli {
    failures = reports.filter(each => each.remainders[at] != "0")
    end = if failures.first() is some(first) {
      ", and first fails at p({first.number})"
    } else {
      ""
    }

    lines.push("{modulus} divides {reports.size - failures.size} of {reports.size}{end}.")
  }

  given_up = reports.filter(each => each.terms_given_up is not none)
  if given_up.first() is some(first) and first.terms_given_up is some(terms) {
    subject = if terms == "1" { "1 term was" } else { "{terms} terms were" }
    lines.push(
      "{subject} too few for {given_up.size} of {reports.size}, first for p({first.number})."
    )
  }

  lines.push("Precision spent: {reports.sum(each => each.bits).with_commas()} bits.")
  lines.join("\n")
}

test "each form of table gives what its numbers give one by one" (seed: u32) with scenarios {
  set_time_limit(120s)
  var rng = random.new(seed)
  first = sim.one_of([0, 0, 4, 195, 985, 999_985]) + 5 * rng.below(3)
  step = sim.one_of([1, 2, 5, 35])
  last = first + rng.below(step * sim.one_of([1, 3, 3, 6, 6, 45]))
  moduli = List.filled_by(1 + rng.below(4), _ => sim.one_of([1, 2, 5, 7, 1_000_000_007]))
  guard_bits = sim.one_of(["", "-g 0", "-g 5", "-g 200"])

  // 8 terms are too few for just some of the numbers near 200, and 16 for some near 1,000.
  terms =
    sim.one_of(["", "", "", "--terms 1", "--terms 2", "--terms 8", "--terms 16", "--terms 500"])
  options = "{guard_bits} {terms} {moduli.map(modulus => "-m {modulus}").join(" ")}"
  range = "{first} --to {last} --step {step}"

  with_tool(() => {
    var reports = List<Report>()
    for n in first..=last by step { reports.push(run_alone(n, options)) }

    work_headings = if terms.is_empty() { "bits" } else { "terms|bits" }
    header = "n|digits|{work_headings}|{moduli.map(modulus => "mod {modulus}").join("|")}|p(n)"
    rows = reports.map(r => {
      work = if terms.is_empty() { "{r.bits}" } else { "{r.terms}|{r.bits}" }
      "{r.number}|{r.digits}|{work}|{r.remainders.join("|")}|{r.count}"
    })

    closing = closing_lines(reports, moduli)
    expect run_command("{range} {options}") == table_of("{header}\n{rows.join("\n")}\n\n{closing}")
    expect run_command("{range} {options} --summary") == table_of(closing)
    expect run_command("{range} {options} --quiet")
      == table_of(reports.map(r => "{r.number}|{r.remainders.join("|")}").join("\n"))
    expect run_command("{range} {guard_bits} {terms} --quiet")
      == table_of(reports.map(r => "{r.number}|{r.count}").join("\n"))
  })
}
