// Unicode's invisible characters and spaces, for the tests of axis names.
import unicode

fn chars_with(property: Str) -> List<Char> {
  ranges = unicode.property_ranges(property) else panic("Unicode has that property")
  var chars = List<Char>()
  for range in ranges.chunks(2) {
    for code in range[0]..=range[1] { chars.push(Char.of(u32(code)) else panic("it's assigned")) }
  }

  chars.filter(c => not c.is_unsafe_to_print())  // A name that has one of those is refused.
}

pub const invisible = chars_with("Default_Ignorable_Code_Point")
pub const spaces = chars_with("White_Space")
