// A slow, plain version of how one score is judged by itself, from README.md's words. Of the
// server's code it calls only the stopping rule, which verdict.tests checks, and that without
// `confirm`.
import ./panel { Ruling }
import ./verdict { Rule, Tally }

// `compare` is positive if a shuffle beats the score, and zero if it ties.
pub fn ruling_alone<T>(shuffles: [T], rule: Rule, compare: fn(T) -> Int) -> Ruling {
  var tally = Tally {}
  for shuffle in shuffles {
    tally.shuffles += 1
    if compare(shuffle) > 0 { tally.beat += 1 }
    if compare(shuffle) == 0 { tally.tied += 1 }
    verdict = Rule { ..rule, confirm: 1 }.verdict(tally) else continue
    if verdict is :linked and tally.shuffles < rule.confirm { continue }
    return Ruling { verdict, tally }
  }

  panic("the shuffles outlast the budget")
}
