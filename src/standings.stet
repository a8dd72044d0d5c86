// Works out why each prize went where it did. Nothing here changes who wins.
import ./awards { Outcome }
import ./finishers { Field, Finisher }
import ./ranking { Ranking }
import ./rules { Rules }

// The award that a runner keeps, and the line of the one-award rule that made them choose.
pub data Kept { category: Int, place: Int, line: Int }

pub type Verdict =
  | won(place_among_eligible: Int)  // That's a later place than theirs if the prize passed down.
  | gave_up(Kept)

// `place` is the one that the runner won or gave up.
pub data Standing { runner: Finisher, place: Int, verdict: Verdict, had_tie_broken: Bool }

// Lists a category's winners and those who gave up its prizes, fastest first. `earlier` has the
// outcomes that were decided before this one.
pub fn of(rules: Rules, field: Field, earlier: [Outcome], outcome: Outcome) -> List<Standing> {
  category = rules.categories[outcome.category]

  // The field is in order of bibs as text, and shorter ones first puts 9 before 10.
  eligible = field.finishers
    .filter(runner => category.eligibility.admits(runner, rules.race_day))
    .sorted_by(runner => (category.mark(runner), runner.bib.size))
  among_eligible = Ranking(eligible, category)
  among_winners = Ranking(eligible.filter(runner => outcome.winners.has(runner.bib)), category)
  rivals = awards.rivals_among(rules, earlier, outcome.category)

  var standings = List<Standing>()
  for same_time in eligible.chunks_by(runner => runner.time_on(category.clock)) {
    had_tie_broken = category.mark(same_time[0]) != category.mark(same_time[same_time.size - 1])
    for runner in same_time {
      mark = category.mark(runner)
      if outcome.winners.get(runner.bib) is some(place) {
        standings.push(Standing {
          runner,
          place,
          verdict: :won(among_eligible.place(mark)),
          had_tie_broken,
        })

        continue
      }

      place = among_winners.place(mark)
      if place > category.places { return standings }
      kept = find_kept(rules, earlier, rivals, outcome.category, runner.bib)
        else panic("a runner is only passed over for holding a rival award")
      standings.push(Standing { runner, place, verdict: :gave_up(kept), had_tie_broken })
    }
  }

  standings
}

fn find_kept(rules: Rules, earlier: [Outcome], rivals: [Int], given_up: Int, bib: Str) -> Kept? {
  for i in rivals {
    rival = earlier[i]
    place = rival.winners.get(bib) else continue
    line = rules.one_award_line(rival.category, given_up) else panic("rivals share a rule")
    return Kept { category: rival.category, place, line }
  }

  none
}
