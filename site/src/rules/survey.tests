import ../testing/builders { survey_of }
import ../testing/rooms { corridor }
import ./plan { Plan }

test "a blank table has a line at every metre, and at the far walls" {
  survey = blank_survey(Room { width: 34, depth: 20 })
  expect survey.columns == [0, 10, 20, 30, 34] and survey.rows == [0, 10, 20]
  expect survey.readings() == [] and blank_survey(Room { width: 150, depth: 150 }).rows.size == 16
}

test "a saved survey reads back, unless it's out of order, out of range or ragged" {
  var plan = corridor([])
  plan.survey = survey_of([11, 33], [7], [[none, -200]])
  saved = json.encode(plan)
  expect json.try_decode<Plan>(saved) == plan
  for (good, bad) in [("11,33", "33,11"), ("11,33", "33,33"), ("-200", "-201"), ("null,", "")] {
    expect json.try_decode<Plan>(saved.replace(good, bad)) is none
  }
}
