import json
import ./fixtures { kochi_with, ridge }
import ./observatory { Observatory }

test "a site can't be read if any of its obstacles is damaged" {
  good = json.encode(kochi_with([ridge]))
  expect json.try_decode<Observatory>(good) == kochi_with([ridge])

  one = json.encode(ridge)
  (part, damage) = each(
    (`"height":20`, `"height":0`),
    (`"height":20`, `"height":91`),
    (`,"height":20`, ""),
    (`"from":20`, `"from":20.5`),
    (`"from":20`, `"from":-1`),
    (`"from":20`, `"from":80`),
    (`"from":20,"to":80`, `"from":0,"to":360`),
    (`"to":80`, `"to":361`),
    (`"name":"Ridge",`, ""),
  )
  expect json.try_decode<Observatory>(good.replace(part, damage)) is none
  expect json.try_decode<Observatory>(good.replace("[{one}]", "null")) is none
  expect json.try_decode<Observatory>(good.replace(one, "{one},null")) is none
}

test "a site has up to 36 obstacles" {
  full = json.encode(kochi_with(List.filled(36, ridge)))
  expect json.try_decode<Observatory>(full)?.obstacles.size == 36
  expect json.try_decode<Observatory>(full.replace("[", "[{json.encode(ridge)},")) is none
}
