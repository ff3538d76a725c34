// Calls the library directly, with made-up readings for one site.
import reef { Logbook, Policy, Reading, Scale, TemperatureRange, Threshold }
import time { Date }

fn main() {
  var logbook = Logbook(TemperatureRange { low: 20, high: 33 })
  for date in Date { year: 2019, month: 1, day: 1 }.through(Date {
    year: 2019,
    month: 12,
    day: 31,
  }) {
    logbook.add(Reading { site: "Heron", depth: 3, date, temperature: 27 })
  }

  today = Date { year: 2024, month: 3, day: 31 }
  for date in Date { year: 2024, month: 1, day: 1 }.through(today) {
    logbook.add(Reading { site: "Heron", depth: 3, date, temperature: 27.5 })
  }

  scale = Scale([Threshold { name: "alert 1", at: 4 }, Threshold { name: "alert 2", at: 8 }])
  policy = Policy { baseline_years: Set.of([2019]), scale }
  for assessment in reef.assess_sites(logbook, policy, today) {
    Console.print(reef.report_site(assessment, scale))
  }
}
