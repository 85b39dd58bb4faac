import ./game { Game }
import ./garden { Piece }
import ./grid { Spot }
import ./plan { Plan }
import ./plots { PlotName }
import ./puzzle { Placing }
import ./yard { Yard }

// The spot that has a name such as "C4".
pub fn at(name: Str) -> Spot {
  grid.spot_at(Int(name[0] - 'A'), Int(name[1] - '1')) else panic("no such spot")
}

// Only the back rows are given, and the rest is lawn.
pub fn yard_of(back_rows: Str) -> Yard {
  Yard(Plan(back_rows + " .".repeat(grid.spot_count - back_rows.words().list().size)))
}

// Reads a layout such as "pot E4, rose C2".
pub fn placings(layout: Str) -> List<Placing> {
  layout.split(',').list().filter(part => not part.is_blank()).map(part => {
    [piece, spot] = part.words().list() else panic("a placing is a piece and a spot")
    Placing { piece: Piece.from_name(piece) else panic("no such piece"), spot: at(spot) }
  })
}

// Each day's pieces are written as in "pot E4, rose C2", with a slash between days.
pub table gold_answer(name: PlotName) -> Str {
  :behind_the_pot   => "pot E4"
  :gnome_from_gnome => "gnome H3, gnome F5, lavender F4"
  :long_way_round   => "birdbath I5, hedge E3"
  :too_many_pots    => "pot J4, path D3, path E3, path F3"
  :one_of_a_kind    => "gnome G4, gnome E6, hedge H5"
  :parterre         => "pot G4, lavender F4, rose I4"
  :two_bones        => "rose D5, gnome E3, gnome F6 / lavender G4, pot G3, pot F6"
  :new_tricks       => "pot C5, pot B6 / pot I6, pot K6"
  :old_orchard      => "gnome D3, gnome J5, rose J4, hedge F5"
  :own_garden       => ""
}

pub const jobs = PlotName.all.filter(name => name != :own_garden)

// Lays out each day's pieces, lets the dog out, and plants at any flag that has a hole.
pub fn play(name: PlotName, answer: Str) -> Game {
  var game = Game(name)
  for day in answer.split('/') {
    for spot in 0..grid.spot_count {
      if game.yard.garden[spot] is :piece(_) and name.plot().plan.garden[spot] == :lawn {
        game.work(:rake, spot)
      }
    }

    for placing in placings(day) { game.work(:piece(placing.piece), placing.spot) }
    _ = game.let_out()
  }

  if game.standing() == :ready_to_plant {
    for flag in name.plot().plan.flags { game.work(:sapling(:apple), flag) }
  }

  game
}
