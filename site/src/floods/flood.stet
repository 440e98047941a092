// The grades of flood, and the names that a flood goes by.
import ../rules/pond { Side }

pub table Grade | title: Str | side: Side | fewest_ducks: Int | par: Int | takes_thought: Bool {
  drizzle       | "Drizzle"  | 7          | 15                | 2        | false
  downpour      | "Downpour" | 9          | 30                | 3        | true
  deluge        | "Deluge"   | 11         | 50                | 4        | true
}

pub const floods_in_a_grade = 100

pub type Number = Int where 1 <= it <= floods_in_a_grade

pub data Flood { grade: Grade, number: Number }

pub fn Grade.floods(self) -> List<Flood> {
  claim result.size == 100
  claim every index, flood in result { flood.grade == self and flood.number == index + 1 }
  claim every flood: Flood { result.has(flood) == (flood.grade == self) }

  floods = List.filled_by(floods_in_a_grade, index => Flood { grade: self, number: index + 1 })
  prove every flood: Flood { flood.grade != self or floods[flood.number - 1] == flood }
  floods
}

pub fn Flood.title(self) -> Text { "{@grade.title} {@number}" }

// The flood as an address has it, such as "drizzle-12".
pub fn Flood.name(self) -> Text { "{@grade.name}-{@number}" }

// The name that its stars are saved under. Browsers hold these already, so it can't change.
pub fn Flood.record_name(self) -> Text { "flood/{@name()}" }

pub fn Flood.from_name(name: Str) -> Flood? {
  (grade, some(number)) = name.cut('-') else return none
  Flood { grade: try Grade.from_name(grade), number: try Number.of(try number.to_int()) }
}

pub proof fn a_name_reads_back(flood: Flood) { claim Flood.from_name(flood.name()) == flood }
