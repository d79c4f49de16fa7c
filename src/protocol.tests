type Word = word(Verb) | number(u8) | bytes(List<u8>)

test "no datagram causes a panic, and no reply is taken for a request" (words: List<Word>) {
  datagram = words
    .map(word => match word {
      :word(verb) => verb.name.upper_ascii().into_bytes()
      :number(number) => "{number}".into_bytes()
      :bytes(bytes) => bytes
    })
    .join(" ")
  request = parse(datagram) else return
  body = {
    _ = request.command()
    "OK"
  } catch rejection {
    "ERR {rejection.name}"
  }

  expect parse(request.reply(body)) is none
}
