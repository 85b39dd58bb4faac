import ./helpers { at, yard_of }

const twin_corners = """
  K . . . . . . . . . .
  @ . . . . R . . . . .
  . . . P . . . 1 . R .
  . . . . . . . P . . .
  """

fn next_dig(edit yard: Yard) -> Text {
  dig = yard.dig() else return "nowhere"
  "{grid.name_of(dig.choice.goal)} {dig.outcome.name}"
}

test "he's fooled by a look-alike, finds his bone, and hides it at the next best match" {
  var yard = yard_of(twin_corners)
  expect next_dig(edit yard) == "D2 nothing"
  expect yard.bones[0].place == :buried(at("H3"))
  expect next_dig(edit yard) == "H3 found"
  expect yard.bones[0].place == :carried
  expect next_dig(edit yard) == "H2 reburied"
  expect yard.bones.map(bone => bone.place) == [:buried(at("H2"))]
  expect ["D2", "H3", "H2"].map(name => yard.garden[at(name)]) == [:hole, :hole, :lawn]
  expect yard.clues().map(clue => clue.words()) == ["two steps from a rose", "two steps from a pot"]
}

const two_bones = """
  K . . . . . . . . . .
  @ . 2 . . 1 . . . . .
  . . P . . P . . P . .
  """

test "he takes another bone that he chances on, and doesn't bury it on top of the first" {
  var yard = yard_of(two_bones)
  yard.bones[0].memory.truncate(1)
  yard.bones[1].memory.truncate(1)
  expect next_dig(edit yard) == "C2 found"
  expect next_dig(edit yard) == "I2 reburied"
  expect yard.bones.map(bone => bone.place) == [:buried(at("F2")), :buried(at("I2"))]
}

test "he thinks of his bones in turn" {
  var yard = yard_of(two_bones)
  yard.think_of_bone_after(yard.wanted)
  expect yard.wanted == 1
  yard.think_of_bone_after(yard.wanted)
  expect yard.wanted == 0
}

test "with nowhere to hide a bone, he takes it home and keeps it in mind" {
  var yard = yard_of("""
    K H . . . . . . . . .
    @ 1 H . 2 . . . . . .
    H H . . . . . . . . .
    """)
  expect next_dig(edit yard) == "B2 found"
  expect next_dig(edit yard) == "nowhere"
  expect yard.go_home() == [at("B2"), at("A2")]
  yard.think_of_bone_after(yard.wanted)
  expect yard.is_carrying() and yard.wanted == 0
}

test "a tree goes only in a hole" {
  var yard = yard_of(twin_corners)
  expect yard.work(:sapling(:apple), at("D2")) fails Refusal.needs_hole
  _ = yard.dig()
  expect yard.work(:piece(:pot), at("D2")) fails Refusal.is_hole
  yard.work(:sapling(:apple), at("D2"))
  expect yard.garden[at("D2")] == :tree(:apple, 0)
}

test "no tool touches a bone, the kennel or the mat" (tool: SpotTool) {
  var yard = yard_of(twin_corners)
  expect yard.work(tool, at("H3")) fails Refusal.bone_below
  expect yard.work(tool, at("A1")) fails Refusal.is_his
  expect yard.work(tool, at("A2")) fails Refusal.is_his
}

test "a piece is picked up by its own tool or the rake, and isn't replaced by another" {
  var yard = yard_of(twin_corners)
  expect yard.work(:piece(:gnome), at("D3")) fails Refusal.is_occupied
  yard.work(each(SpotTool.piece(:pot), SpotTool.rake), at("D3"))
  expect yard.garden[at("D3")] == :lawn
}

test "his memory stays as it was when a landmark is taken away" {
  var yard = yard_of(twin_corners)
  yard.work(:rake, at("H4"))
  expect yard.clues().map(clue => clue.words()) == ["just behind a pot", "two steps from a rose"]
}

test "the rake fills a hole, and clears a tree without leaving one" {
  var yard = yard_of(twin_corners)
  _ = yard.dig()
  if each(false, true) { yard.work(:sapling(:apple), at("D2")) }
  yard.work(:rake, at("D2"))
  expect yard.garden[at("D2")] == :lawn
  expect yard.work(:rake, at("D2")) fails Refusal.is_clear
}

test "a piece is moved to free lawn, and nowhere else" {
  var yard = yard_of(twin_corners)
  _ = yard.dig()
  expect yard.move(at("D3"), at("D2")) fails Refusal.is_hole
  expect yard.move(at("D3"), at("H3")) fails Refusal.bone_below
  expect yard.move(at("D3"), at(each("A1", "A2"))) fails Refusal.is_his
  expect yard.move(at("D3"), at(each("D3", "H4", "F2"))) fails Refusal.is_occupied
  yard.move(at("D3"), at("K7"))
  expect ["D3", "K7"].map(name => yard.garden[at(name)]) == [:lawn, :piece(:pot)]
}

test "a tree is moved only to a hole, and keeps its species and its age" {
  var yard = yard_of("K @ . . o o 1")
  yard.work(:sapling(:maple), at("E1"))
  yard.grow_trees()
  expect yard.move(at("E1"), at("D1")) fails Refusal.needs_hole
  yard.move(at("E1"), at("F1"))
  expect ["E1", "F1"].map(name => yard.garden[at(name)]) == [:lawn, :tree(:maple, 1)]
}

test "lawn, a hole, a bone, the kennel and the mat can't be moved" {
  var yard = yard_of("K @ . . o o 1")
  expect yard.move(at(each("C1", "E1")), at(each("D1", "F1"))) fails Refusal.nothing_to_move
  expect yard.move(at("G1"), at("D1")) fails Refusal.bone_below
  expect yard.move(at(each("A1", "B1")), at("D1")) fails Refusal.is_his
}
