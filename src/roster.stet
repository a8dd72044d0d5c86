// Gathers the rows of a results file into a field, in a way that owes nothing to their order.
part proofs/roster

import ./crossings { Crossings }
import ./entries { Entry, Layout }
import ./finishers { Field, Finisher }
import ./mistakes { Mistake, Mistakes }
import ./visible { bib_key }

// The top row that has a bib, in any spelling. A later row may repeat it only with
// `repeatable_name`, which is none if no row may.
data FirstRow { bib: Text, line: Int, repeatable_name: Text? }

// The finishers' rows. They only need comparing under `keep first finish`.
type Finished = one_row_each(List<Finisher>) | with_repeats(Crossings)

// `entries` has all that were added. It's only for proofs, and isn't stored.
pub type Roster {
  pub readonly entries: ProofOnly<List<Entry>> = proof_only([]),
  finished: Finished,
  first_rows: Map<Text, FirstRow> = Map(),  // By `bib_key`.
  bad_rows: List<Mistake> = [],
}
  claim @bad_rows.is_empty() == are_acceptable(@entries, @keeps_first_finish())
  claim if @bad_rows.is_empty() { identical(@finished.runners(), finishers_in(@entries)) }
  claim every key: Text {
    @first_rows.has(key) == any entry in @entries { key_of(entry) == key }
  }
  claim every _, first in @first_rows { @keeps_first_finish() or first.repeatable_name is none }
  claim if @bad_rows.is_empty() {
    every entry in @entries {
      key_of(entry) is some(key)
        and @first_rows.get(key) is some(first)
        and entry.bib() == first.bib
        and (not @keeps_first_finish() or first.repeatable_name == entry.finisher_name())
    }
  }

pub fn Roster.new(keeps_first_finish: Bool) -> Roster {
  claim result.entries.is_empty() and result.keeps_first_finish() == keeps_first_finish

  Roster {
    finished: if keeps_first_finish { :with_repeats(Crossings()) } else { :one_row_each([]) },
  }
}

pub fn Roster.add(edit self, take entry: Entry, line: Int) {
  claim identical(@entries, old @entries + [old entry])
  claim @keeps_first_finish() == (old self).keeps_first_finish()

  @entries = proof_only(@entries + [entry])

  // Runners who didn't finish count here too, or a disqualified runner's other row could win.
  if entry.bib() is some(bib) {
    key = bib_key(bib)
    if @first_rows.get(key) is some(first) {
      is_same_runner =
        bib == first.bib and first.repeatable_name is some(name) and entry.finisher_name() == name
      if not is_same_runner {
        @bad_rows.push(Mistake { line, message: describe_repeat(bib, first) })
        return
      }
    } else {
      repeatable_name = if @finished is :with_repeats(_) { entry.finisher_name() } else { none }
      @first_rows[key] = FirstRow { bib, line, repeatable_name }
    }
  }

  match take entry {
    :finished(runner) => match edit @finished {
      :one_row_each(runners) => runners.push(runner)
      :with_repeats(rows) => rows.add(runner, line)
    }
    :did_not_finish(_) => {}
    :bad(_, _, message) => @bad_rows.push(Mistake { line, message })
  }
}

fn describe_repeat(bib: Str, first: FirstRow) -> Text {
  message = "bib {bib} is also on line {first.line}"
  if bib == first.bib {
    message
  } else {
    "{message}, but for case, invisible characters or leading zeros"
  }
}

// All that's wrong with the rows so far, in the order of their lines.
pub fn Roster.mistakes(self) -> List<Mistake> {
  claim result.is_empty()
    == (are_acceptable(@entries, @keeps_first_finish()) and crossings.agree(finishers_in(@entries)))

  :with_repeats(rows) = @finished else return @bad_rows
  (@bad_rows + rows.disagreements()).sorted_by(each => each.line)
}

pub fn Roster.field(take self) -> Field {
  spec rows = finishers_in(old @entries)

  claim succeeds
    == (are_acceptable(old @entries, (old self).keeps_first_finish()) and crossings.agree(rows))
  claim if succeeds { crossings.are_first_finishes(result.finishers, rows) }
  claim if succeeds and not (old self).keeps_first_finish() {
    is_permutation(result.finishers, rows)
  }

  claim never panics

  proof finishers_have_distinct_bibs(@entries)
  list = @mistakes()
  if not list.is_empty() { fail Mistakes { list } }
  finishers = match take @finished {
    :one_row_each(runners) => runners
    :with_repeats(repeats) => repeats.keep_first()
  }

  Field.of(finishers) else panic("each bib is left with one row")
}

// The same rows in another order are accepted or rejected alike, and make the same field.
pub proof fn row_order_is_ignored(
  layout: Layout,
  rows: [List<Text>],
  shuffled_rows: [List<Text>],
  roster: Roster,
  shuffled: Roster,
) {
  require is_permutation(rows, shuffled_rows)
  require roster.keeps_first_finish() == shuffled.keeps_first_finish()
  require identical(roster.entries, rows.map(row => layout.entry(row)))
  require identical(shuffled.entries, shuffled_rows.map(row => layout.entry(row)))

  // `Layout.entry` claims this of every row, but the prover doesn't carry that through `map`.
  require every entry in roster.entries {
    if entry is :finished(runner) { runner.fits(layout.rules.columns) }
  }

  claim identical(roster.field() catch _ { none }, shuffled.field() catch _ { none })

  // Each row is read by itself, so the entries are the same but for their order.
  permutation_map(rows, shuffled_rows, row => layout.entry(row))
  accepted_alike(roster.entries, shuffled.entries, roster.keeps_first_finish())
  same_finishers(roster.entries, shuffled.entries)
  crossings.agree_alike(finishers_in(roster.entries), finishers_in(shuffled.entries))
  if roster.field() returns a and shuffled.field() returns b {
    each_bib_has_one_name(roster.entries, roster.keeps_first_finish())
    spec own = roster.finished.runners()
    prove every runner in own { runner.fits(layout.rules.columns) }
    crossings.same_rows_are_kept(own, shuffled.finished.runners(), a.finishers, b.finishers)
    a_field_has_one_order(a, b)
  }
}

pub spec fn Roster.keeps_first_finish(self) -> Bool { @finished is :with_repeats(_) }

spec fn are_acceptable(entries: [Entry], keeps_first_finish: Bool) -> Bool {
  (every entry in entries { entry is not :bad(_, _, _) }) and every i in 0..entries.size {
    every j in 0..i { may_share_a_file(entries[i], entries[j], keeps_first_finish) }
  }
}

spec fn may_share_a_file(a: Entry, b: Entry, keeps_first_finish: Bool) -> Bool {
  key_of(a) != key_of(b)
    or (keeps_first_finish
      and a.bib() == b.bib()
      and a is :finished(one)
      and b is :finished(other)
      and one.name == other.name)
}

// `bib_key` builds a text, so the prover can't tell that it returns. If the claims called it
// directly, they would assume that, and so would every proof that comes after them.
spec fn key_of(entry: Entry) -> Text? {
  bib = try entry.bib()
  if bib_key(bib) returns _ { bib_key(bib) } else { none }
}

spec fn Finished.runners(self) -> [Finisher] {
  match self {
    :one_row_each(runners) => runners
    :with_repeats(rows) => rows.runners()
  }
}

spec fn finishers_in(entries: [Entry]) -> [Finisher] {
  entries.filter_map(entry => finisher_in(entry))
}

spec fn finisher_in(entry: Entry) -> Finisher? {
  if entry is :finished(finisher) { finisher } else { none }
}
