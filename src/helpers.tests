import ./concert { Concert }
import ./concert_file

pub fn concert_of(text: Str) -> Concert {
  var reader = concert_file.Reader.new()
  expect reader.read(text).is_empty()
  reader.concert
}
