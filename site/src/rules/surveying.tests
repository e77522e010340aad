import ../testing/builders { at, survey_of }
import ../testing/generators { rough_survey }

const pasted = ",1.0,3.0\n1.0,1000,980\n3.0,1008,"

fn dished() -> Survey { survey_of([10, 30], [10, 30], [[0, 20], [-8, none]]) }

test "a table is split by commas or tabs, and read down from the level line" {
  expect read_table(pasted, 1000) == dished()
  expect read_table(pasted.replace(",", "\t").replace("\n", "\r\n") + "\r\n", 1000) == dished()
  expect read_table(pasted, 1100).levels == [[100, 120], [92, none]]
}

test "its corner, its order, spaces and empty lines don't matter" {
  expect read_table("\nm, 3, 1.00,,\n\n3,,1008\n 1 , 980 , 1000 ,\n,,,", 1000) == dished()
}

test "a reading has to be a whole number, within 200 of the level line's figure" {
  for entry in ["98x", "1201", "799", "980.5", "nan", "1e99"] {
    expect read_table(pasted.replace("980", entry), 1000) fails BadEntry.reading(at(30, 10), entry)
  }

  expect read_table(pasted.replace("980", "1200"), 1000).level_at(at(30, 10)) == -200
  expect read_table(pasted.replace("980", "800"), 1000).level_at(at(30, 10)) == 200
}

test "a heading has to be a tenth of a metre from 0 to 15, and can't come twice" {
  for entry in ["x", "15.1", "-0.1", "1.05", ""] {
    expect read_table(",{entry},3\n1,1000,980", 1000) fails BadEntry.heading(:column, entry)
    expect read_table(",1,3\n{entry},1000,980", 1000) fails BadEntry.heading(:row, entry)
  }

  expect read_table(",1.0,1.0\n1,1000,980", 1000) fails BadEntry.repeated(:column, "1.0")
  expect read_table(",1\n2.0,1000\n2,980", 1000) fails BadEntry.repeated(:row, "2")
  expect read_table(",0,15\n15,1000,980", 1000).columns == [0, 150]
}

test "a reading needs a heading, and one line isn't a table" {
  expect read_table("1.0,3.0\n1.0,1000,980", 1000) fails BadEntry.unheaded(10, "980")
  for text in ["", "1000", ",1.0,3.0", "1000\n990"] {
    expect read_table(text, 1000) fails BadEntry.no_table
  }
}

test "there can be 31 columns and 31 rows, but no more" {
  headings = List.filled_by(31, i => (F64(i) / 2.0).to_fixed(1))
  full = "," + headings.join(",") + headings.map(it => "\n{it}" + ",990".repeat(31)).join("")
  survey = read_table(full, 1000)
  expect survey.readings().size == 31 * 31
  expect read_table(full + "\n0.1", 1000) fails BadEntry.too_many(:row, "0.1")
  expect with_line(survey, :column, "0.1") fails BadEntry.too_many(:column, "0.1")
}

test "a reading is typed or cleared, and the rest stay" {
  expect with_reading(dished(), at(30, 30), " 985 ", 1000).levels == [[0, 20], [-8, 15]]
  expect with_reading(dished(), at(10, 30), "", 1000).levels == [[0, 20], [none, none]]
}

test "a new line is blank, and removing one takes only its own readings" (seed: u32) {
  survey = rough_survey(seed)
  for axis in Axis.all {
    expect with_line(survey, axis, "3.1").readings() == survey.readings()
  }

  for x in survey.columns {
    fewer = without_line(survey, :column, x)
    expect fewer.readings() == survey.readings().filter(it => it.0.x != x)
    expect with_line(fewer, :column, "{F64(x) / 10.0}").columns == survey.columns
  }

  for y in survey.rows {
    expect without_line(survey, :row, y).readings() == survey.readings().filter(it => it.0.y != y)
  }
}
