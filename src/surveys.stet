// Each street's summary. It's worked out from the runs at every read, so it can't fall behind them.
import server/backend { User }
import ../share/course { Course }
import ../share/run { Report }
import ../share/survey { Survey }
import ./access
import ./corrections { Signature, last_signature }
import ./state { State }

pub data SurveyedStreet { key id: Text, survey: Survey, last_correction: Signature? }

export query of_street(_user: User, db: State, id: Text) -> Survey {
  claim succeeds == (db.streets.row(id) is not none)
  claim if succeeds { is_true_to_the_log(result, db, id) }

  survey_of(db, id)
}

export query list(_user: User, db: State) -> List<SurveyedStreet> {
  claim if succeeds {
    every listed in result { is_true_to_the_log(listed.survey, db, listed.id) }
  }

  claim if succeeds {
    every id: Text {
      result.any(it => it.id == id) == (db.streets.row(id) is not none)
    }
  }

  access.street_ids(db).map(id => surveyed_street(db, id))
}

export query newest(_user: User, db: State) -> SurveyedStreet? {
  claim if succeeds and result is some(shown) { is_true_to_the_log(shown.survey, db, shown.id) }

  ids = access.street_ids(db)
  surveyed_street(db, try ids.first())
}

fn surveyed_street(db: State, id: Str) -> SurveyedStreet {
  SurveyedStreet { id, survey: survey_of(db, id), last_correction: last_signature(db, id) }
}

fn survey_of(db: State, street_id: Str) -> Survey {
  claim succeeds == (db.streets.row(street_id) is not none)
  claim if succeeds { is_true_to_the_log(result, db, street_id) }

  Survey.of(access.street(db, street_id), counted_courses(db, street_id))
}

// The oldest comes first.
fn counted_courses(db: State, street_id: Str) -> List<Course> {
  claim succeeds == (db.streets.row(street_id) is not none)
  claim if succeeds { are_the_runs_that_count(result, db, street_id) }

  stations = access.street(db, street_id).stations()
  access.runs(db, street_id).filter_map(((_, saved)) => {
    if not saved.counts() { return none }
    some(saved.course(stations) else panic("a run that counts keeps its manholes"))
  })
}

// ## What's proved

spec fn is_true_to_the_log(found: Survey, db: State, street_id: Str) -> Bool {
  street = db.streets.row(street_id) else return false
  any courses: List<Course> {
    are_the_runs_that_count(courses, db, street_id) and found == Survey.of(street, courses)
  }
}

// Whether these are the courses of just the street's runs that are neither withdrawn nor struck
// out.
spec fn are_the_runs_that_count(courses: [Course], db: State, street_id: Str) -> Bool {
  every id: Text {
    if course_if_it_counts(db, street_id, id) is some(course) { courses.has(course) }
  }
    and every course in courses {
      any id: Text { course_if_it_counts(db, street_id, id) == course }
    }
}

spec fn course_if_it_counts(db: State, street_id: Str, id: Str) -> Course? {
  (saved, street) = (try db.runs.row((street_id, id)), try db.streets.row(street_id))
  if saved.withdrawn_at is not none or saved.strike is not none { return none }
  Report { distance, stop, note, .. } = saved.report
  Course { span: try saved.ends().span(street.stations()), distance, stop, note }
}
