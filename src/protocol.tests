type Word = word(Verb) | number(u8) | bytes(List<u8>)

test "no datagram causes a panic, and no reply is taken for a request" (words: List<Word>) {
  datagram = words
    .map(word => match word {
      :word(verb) => verb.name.upper_ascii().into_bytes()
      :number(number) => "{number}".into_bytes()
      :bytes(bytes) => bytes
    })
    .join(" ")
  request = parse(datagram) else return
  body = {
    _ = request.command()
    "OK"
  } catch rejection {
    "ERR {rejection.name}"
  }

  expect parse(request.reply(body)) is none
}

const needs_no_escape = ascii_set_where(c => c is '!'..='~' and c != '%')

test "a key arrives as it was meant or is refused, whatever unprintable byte pads the request" (
  key: List<u8>,
) {
  if key.is_empty() { return }
  padding = u8(each(each(0..=32), 127))
  datagram = concat(["1 LOOKUP {key.percent_encode(needs_no_escape)}", List.filled(3, padding)])
  request = parse(datagram) else panic("it has an ID and a command")
  if padding.is_space() {
    expect request.command() == :lookup(key)
  } else {
    expect request.command() fails :bad_request
  }
}
