// Gathers the rows of a results file into a field, in a way that owes nothing to their order.
part proofs/roster

import ./crossings
import ./entries { Entry, Layout }
import ./finishers { Field, Finisher }
import ./mistakes { Mistake }

// `entries` has all that were added. It's only for proofs, and isn't stored.
pub type Roster {
  pub readonly keeps_first_finish: Bool,
  pub readonly entries: ProofOnly<List<Entry>> = proof_only([]),
  finishers: List<Finisher> = [],
  bib_lines: Map<Text, Int> = Map(),
  // For each bib that may come again, the name it needs.
  repeatable_names: Map<Text, Text> = Map(),
  pub readonly mistakes: List<Mistake> = [],
}
  claim @mistakes.is_empty() == are_acceptable(@entries)
  claim if @mistakes.is_empty() { identical(@finishers, finishers_in(@entries)) }
  claim every bib: Text {
    @bib_lines.has(bib) == any entry in @entries { entry.bib() == bib }
  }

pub fn Roster.new(keeps_first_finish: Bool) -> Roster {
  claim result.entries.is_empty()

  Roster { keeps_first_finish }
}

pub fn Roster.add(edit self, take entry: Entry, line: Int) {
  claim identical(@entries, old @entries + [old entry])

  @entries = proof_only(@entries + [entry])

  // Runners who didn't finish count here too, or a disqualified runner's other row could win.
  if entry.bib() is some(bib) {
    if @bib_lines.get(bib) is some(first) {
      is_same_runner = @repeatable_names.get(bib) is some(name) and entry.finisher_name() == name
      if not is_same_runner {
        @mistakes.push(Mistake { line, message: "bib {bib} is also on line {first}" })
        return
      }
    } else {
      if @keeps_first_finish and entry.finisher_name() is some(name) {
        @repeatable_names[bib] = name
      }

      @bib_lines[bib] = line
    }
  }

  match take entry {
    :finished(finisher) => @finishers.push(finisher)
    :did_not_finish(_) => {}
    :bad(_, _, message) => @mistakes.push(Mistake { line, message })
  }
}

// Returns none if there are mistakes.
pub fn Roster.field(take self) -> Field? {
  claim (result is not none) == are_acceptable(old @entries)
  claim if result is some(field) { is_permutation(field.finishers, finishers_in(old @entries)) }

  proof finishers_have_distinct_bibs(@entries)
  if not @mistakes.is_empty() { return none }
  Field.of(if @keeps_first_finish { crossings.keep_first(@finishers) } else { @finishers })
}

// The same rows in another order are accepted or rejected alike, and make the same field.
pub proof fn row_order_is_ignored(
  layout: Layout,
  rows: [List<Text>],
  shuffled_rows: [List<Text>],
  roster: Roster,
  shuffled: Roster,
) {
  require is_permutation(rows, shuffled_rows)
  require identical(roster.entries, rows.map(row => layout.entry(row)))
  require identical(shuffled.entries, shuffled_rows.map(row => layout.entry(row)))

  claim identical(roster.field(), shuffled.field())

  permutation_map(rows, shuffled_rows, row => layout.entry(row))
  prove are_acceptable(roster.entries) == are_acceptable(shuffled.entries)
  if are_acceptable(roster.entries) {
    same_finishers(roster.entries, shuffled.entries)
    finishers.row_order_is_ignored(roster.finishers, shuffled.finishers)
  }
}

spec fn are_acceptable(entries: [Entry]) -> Bool {
  (every entry in entries { entry is not :bad(_, _, _) })
    and entries.all_distinct(entry => entry.bib())
}

spec fn finishers_in(entries: [Entry]) -> [Finisher] {
  entries.filter_map(entry => finisher_in(entry))
}

spec fn finisher_in(entry: Entry) -> Finisher? {
  if entry is :finished(finisher) { finisher } else { none }
}
