import ./panel { Pale }
import ./reader
import ./samples { rectangle, with_pales }

test "any caption gives back its coat's code" (hashed: List<u64>, number: Size?, pale: Pale) {
  text = with_pales(rectangle(each("leg", "coat"), 9, 9, 30), [pale])
  coat_code = code_of(hashed, item => item)
  edition = Edition { coat_code, refit: number.map(at => Refit { number: at, code: "a63ad2" }) }
  expect read_coat_code(write(reader.read_pattern(text).panels[0], edition)) == coat_code
}
