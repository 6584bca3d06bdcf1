// A pen's surveys by date, and which of them a forecast may use.
import time { Date, days_between }
import ./census { Census }
import ./classes { Boundaries, Stock }
import ./curve { Curve }
import ./estimate { Estimate, Standards, Withheld }
import ./rig { Rig }
import ./survey { Survey }

const most_days_back = 90

// The survey of each recording, by its date and then its name.
pub type SurveysByDate = Map<Date, Map<Text, Survey>>

// A withheld survey keeps no weight, so none can be shown or used.
pub type Outcome = good(Estimate) | withheld(Withheld)

pub data DatedSurvey { date: Date, salmon_count: Size, outcome: Outcome }
pub data GoodSurvey { date: Date, found: Estimate }

// The surveys are oldest first.
pub data History { surveys: List<DatedSurvey> }
  where every i in 0..surveys.size {
    every j in 0..i { surveys[j].date < surveys[i].date }
  }

pub fn History.new(
  rig: Rig,
  measured: SurveysByDate,
  curve: Curve,
  stock: Stock,
  boundaries: Boundaries,
  standards: Standards,
) -> History {
  var surveys = List<DatedSurvey>()
  for date, parts in measured {
    pooled = Census(survey.pool(parts), curve)
    outcome = Outcome.good(Estimate(rig, pooled, stock, boundaries, standards)) catch reason {
      Outcome.withheld(reason)
    }

    surveys.push(DatedSurvey { date, salmon_count: pooled.salmon.size, outcome })
  }

  History { surveys: surveys.sorted_by(one => one.date) }
}

spec fn History.is_recent(self, date: Date) -> Bool {
  every other in @surveys {
    other.outcome is :withheld(_) or days_between(date, other.date) <= 90
  }
}

// The latest good survey, and the good ones at most 90 days before it, oldest first.
pub fn History.used(self) -> List<GoodSurvey> {
  claim every one in result {
    @is_recent(one.date) and any listed in @surveys {
      listed.date == one.date and listed.outcome is :good(found) and identical(found, one.found)
    }
  }

  claim every listed in @surveys {
    if listed.outcome is :good(_) and @is_recent(listed.date) {
      result.any(one => one.date == listed.date)
    }
  }

  claim every i in 0..result.size {
    every j in 0..i { result[j].date < result[i].date }
  }

  latest = @surveys.last_where(one => one.outcome is :good(_)) else return []
  var used = List<GoodSurvey>()
  for at, one in @surveys {
    invariant every earlier in used {
      every k in at..@surveys.size { earlier.date < @surveys[k].date }
    }

    if one.outcome is :good(found) and days_between(one.date, latest.date) <= most_days_back {
      used.push(GoodSurvey { date: one.date, found })
    }
  }

  used
}
