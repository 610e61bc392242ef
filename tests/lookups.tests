// A key can be looked up in any form that a Map with such keys takes, and gives the same answer.
import venn

test "a text key is looked up by a borrow" (words: List<Text>, other: Text) {
  diagram = venn.split([words], word => word)
  for word in words + [other] {
    key: Str = word
    expect diagram.lists_of(key).size == Int(words.has(word))
    expect diagram.item(key) == words.first_where(each => each == key)
  }
}

test "a key that's a list is looked up by a slice" (ids: List<List<u8>>, other: List<u8>) {
  diagram = venn.split([ids], id => id)
  for id in ids + [other] {
    expect diagram.lists_of(id[..]).size == Int(ids.has(id))
    expect diagram.item(id[..]) == ids.first_where(each => each == id)
  }
}

data Row { team: u8? }

test "an optional key is looked up by a plain value, or by none" (rows: List<Row>, team: u8) {
  diagram = venn.split([rows], row => row.team)
  expect diagram.lists_of(team).size == Int(rows.any(row => row.team == team))
  expect diagram.item(team) == rows.first_where(row => row.team == team)
  expect diagram.lists_of(none).size == Int(rows.any(row => row.team is none))
  expect diagram.item(none) == rows.first_where(row => row.team is none)
}
