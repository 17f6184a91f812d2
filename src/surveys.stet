// Each street's summary. It's worked out from the runs at every read, so it can't fall behind them.
import server/backend { User }
import ../share/survey { Survey }
import ./access
import ./state { State }

pub data SurveyedStreet { key id: Text, survey: Survey }

export query of_street(_user: User, db: State, id: Text) -> Survey { survey_of(db, id) }

export query list(_user: User, db: State) -> List<SurveyedStreet> {
  access.street_ids(db).map(id => SurveyedStreet { id, survey: survey_of(db, id) })
}

export query newest(_user: User, db: State) -> SurveyedStreet? {
  ids = access.street_ids(db)
  id = try ids.first()
  SurveyedStreet { id, survey: survey_of(db, id) }
}

fn survey_of(db: State, street_id: Str) -> Survey {
  reports = access.runs(db, street_id).filter_map(((_, saved)) => {
    if saved.counts() { some(copy saved.report) } else { none }
  })

  Survey.of(access.street(db, street_id), reports)
}
