// Writes a random run's records as the sheets that a facility would hand in.
import random { Rng }
import ./model_texts { clock }
import ./records { Kind, Part, Repair, Session, Test }

const common_columns = "id,microscope,lamp,lens,filter,detector,slide"

// Each outcome is written in any of the ways that mean it.
pub fn of_tests(tests: [Test], edit rng: Rng) -> Text {
  rows = tests.map(check => {
    ways: List<Text> = match check.outcome {
      :pass => ["pass,", "pass,no"]
      :fail => ["fail,", "fail,no"]
      :void => ["void,", "void,no", "void,yes", "pass,yes", "fail,yes"]
    }

    "{common_cells(check.id, check.parts)},{clock(check.at)},{ways[rng.below(ways.size)]}\n"
  })

  "{common_columns},time,result,void\n{rows.join("")}"
}

pub fn of_repairs(repairs: [Repair]) -> Text {
  rows = repairs.map(repair => {
    void = if repair.is_void { "yes" } else { "no" }
    retire = if repair.is_retirement { "yes" } else { "no" }
    "{common_cells(repair.id, repair.parts)},{clock(repair.at)},{void},{retire}\n"
  })

  "{common_columns},time,void,retire\n{rows.join("")}"
}

pub fn of_sessions(sessions: [Session]) -> Text {
  rows = sessions.map(session => {
    "{common_cells(session.id, session.parts)},{session.owner},{clock(session.start)},"
      + "{clock(session.end)},{session.pictures.join(";")}\n"
  })

  "{common_columns},owner,start,end,pictures\n{rows.join("")}"
}

fn common_cells(id: Str, parts: [Part]) -> Text {
  names =
    Kind.all.map(kind => parts.filter(part => part.kind == kind).map(part => part.name).join(";"))
  "{id},{parts[0].microscope},{names.join(",")}"
}
