import /src/samples { crowded_findings }

test "a report is made quickly from very many results" {
  report = report_of(crowded_findings())
  expect report.flags.count(flag => flag.testers == 2) == 100_000
}
