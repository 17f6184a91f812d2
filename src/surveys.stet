// Each street's summary. It's worked out from the runs at every read, so it can't fall behind them.
import server/backend { User }
import ../share/course { Course, Span }
import ../share/plan { Plan }
import ../share/run { Report }
import ../share/survey { Survey }
import ./access
import ./corrections { Signature, last_signature }
import ./state { State }

pub data SurveyedStreet { key id: Text, survey: Survey, last_correction: Signature? }

export query of_street(_user: User, db: State, id: Text) -> Survey {
  claim succeeds == (db.streets.row(id) is not none)
  claim if succeeds { is_true_to_the_log(result, db, id) }

  survey_of(db, id)
}

export query list(_user: User, db: State) -> List<SurveyedStreet> {
  claim if succeeds {
    every listed in result { is_true_to_the_log(listed.survey, db, listed.id) }
  }

  claim if succeeds {
    every id: Text {
      result.any(it => it.id == id) == (db.streets.row(id) is not none)
    }
  }

  access.street_ids(db).map(id => surveyed_street(db, id))
}

export query newest(_user: User, db: State) -> SurveyedStreet? {
  claim if succeeds and result is some(shown) { is_true_to_the_log(shown.survey, db, shown.id) }

  ids = access.street_ids(db)
  surveyed_street(db, try ids.first())
}

fn surveyed_street(db: State, id: Str) -> SurveyedStreet {
  SurveyedStreet { id, survey: survey_of(db, id), last_correction: last_signature(db, id) }
}

fn survey_of(db: State, street_id: Str) -> Survey {
  claim succeeds == (db.streets.row(street_id) is not none)
  claim if succeeds { is_true_to_the_log(result, db, street_id) }

  street = access.street(db, street_id)
  Survey.of(street, placed(street, counted_reports(db, street_id)))
}

fn placed(street: Plan, reports: [Report]) -> List<Course> {
  sections = street.sections()
  reports.map(report => {
    section = sections.first_where(it => report.is_in(it.pipe)) else panic("a run that counts fits")
    (top, bottom) = (section.top, section.bottom())
    (start, goal) = if report.from == section.pipe.upper { (top, bottom) } else { (bottom, top) }
    Course(Span { start, goal }, report)
  })
}

// The oldest comes first.
fn counted_reports(db: State, street_id: Str) -> List<Report> {
  claim succeeds == (db.streets.row(street_id) is not none)
  claim if succeeds { are_the_standing_runs(result, db, street_id) }

  access.runs(db, street_id).filter_map(((_, saved)) => {
    if saved.counts() { some(copy saved.report) } else { none }
  })
}

// ## What's proved

spec fn is_true_to_the_log(found: Survey, db: State, street_id: Str) -> Bool {
  street = db.streets.row(street_id) else return false
  any reports: List<Report> {
    are_the_standing_runs(reports, db, street_id)
      and found == Survey.of(street.plan, placed(street.plan, reports))
  }
}

// Whether these are the reports of just the street's runs that are neither withdrawn nor struck
// out.
spec fn are_the_standing_runs(reports: [Report], db: State, street_id: Str) -> Bool {
  every id: Text {
    if standing_run(db, street_id, id) is some(report) { reports.has(report) }
  }
    and every report in reports {
      any id: Text { standing_run(db, street_id, id) == report }
    }
}

spec fn standing_run(db: State, street_id: Str, id: Str) -> Report? {
  saved = try db.runs.row((street_id, id))
  if saved.withdrawn_at is none and saved.strike is none { saved.report } else { none }
}
