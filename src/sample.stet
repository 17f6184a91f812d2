// A made-up street, with runs that show each way in which a pipe's survey can stand.
import ../share/plan { Leg, Plan }
import ../share/run { Report }

pub fn street() -> Plan {
  Plan {
    name: "Tanners Row",
    top_manhole: "MH1",
    legs: [
      Leg { id: 1, length: 42, manhole: "MH2" },
      Leg { id: 2, length: 56.5, manhole: "MH3" },
      Leg { id: 3, length: 64, manhole: "MH4" },
      Leg { id: 4, length: 38.5, manhole: "MH5" },
      Leg { id: 5, length: 51, manhole: "MH6" },
      Leg { id: 6, length: 27.5, manhole: "MH7" },
    ],
  }
}

pub fn reports() -> List<Report> {
  [
    Report { from: "MH1", toward: "MH2", distance: 42, stop: :far_manhole },
    Report { from: "MH2", toward: "MH3", distance: 21.4, stop: :roots },
    Report { from: "MH3", toward: "MH2", distance: 37.6, stop: :roots },
    Report {
      from: "MH3",
      toward: "MH4",
      distance: 18.2,
      stop: :roots,
      note: "Under the plane tree",
    },
    Report {
      from: "MH4",
      toward: "MH3",
      distance: 9.5,
      stop: :collapse,
      note: "Crown has fallen in",
    },
    Report { from: "MH4", toward: "MH5", distance: 24, stop: :joint },
    Report { from: "MH5", toward: "MH4", distance: 14.5, stop: :joint },
    Report {
      from: "MH6",
      toward: "MH5",
      distance: 6.5,
      stop: :grease,
      note: "Below the fish shop",
    },
    Report { from: "MH6", toward: "MH5", distance: 29.8, stop: :debris },
  ]
}
