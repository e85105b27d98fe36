import ./criteria
import ./samples { study_of }

// `fields` are those of one criterion, in JSON.
fn judgment_of(words: Str, fields: Str, groups: [Text] = []) -> Judgment {
  study = study_of(words)
  judging.judge(study, criteria.parse(`{"criteria": [{` + fields + `}]}`, study.grid).list, groups)
}

test "names are quoted, and can't run as formulas" {
  fields = `"name": "A, \"strict\"", "zone": "Good", "percent": 95`
  rows = to_csv(judgment_of("100,100", fields, ["=1+1"])).lines()
  expect rows[1] == `"A, ""strict""",,1,1,0,100.0%,pass`
  expect rows[2] == `"A, ""strict""","'=1+1","1","1","0","100.0%","pass"`
}
