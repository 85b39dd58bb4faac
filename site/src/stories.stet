// What the page says about each garden. No save depends on these, so they can be reworded freely.
import ./rules/plots { PlotName }

// Every job has a hint, and your own garden has none.
pub data Story { title: Str, brief: Str, hint: Str? }

pub fn story_of(name: PlotName) -> Story {
  match name {
    :behind_the_pot => Story {
      title: "Behind the Pot",
      brief: "Mrs. Okafor wants an apple tree at the flag, and a tree needs one of Mungo's holes. Make that spot look like the place where he left his bone.",
      hint: "The flag is already two steps from a rose. Put the pot just in front of it, at E4.",
    }
    :gnome_from_gnome => Story {
      title: "Gnome from Gnome",
      brief: "Mr. Pugh would like two cherries. When a hole turns out empty, Mungo tries the next look-alike, so one outing can dig both.",
      hint: "Each flag needs a gnome on its right. A diagonal counts as two steps, so one lavender at F4 serves both.",
    }
    :long_way_round => Story {
      title: "The Long Way Round",
      brief: "The vicar's flag is further from the kennel than the bone is, and Mungo always tries the nearer corner first. But he counts his steps on foot.",
      hint: "Set the birdbath on the flag's left. Then close the gap in the hedge at E3, so that the bone is the longer walk.",
    }
    :too_many_pots => Story {
      title: "Too Many Pots",
      brief: "Miss Abara's row of pots fools Mungo already. He gives up after four empty holes, well short of her flag. He can't dig through a path, though.",
      hint: "Finish the row with your pot, at J4. Then pave three of the six look-alikes, so that the flag is his fourth hole.",
    }
    :one_of_a_kind => Story {
      title: "One of a Kind",
      brief: "The Colonel's birdbath is an antique, and there's no getting another. But if Mungo can't reach a perfect match, he'll settle for half of one.",
      hint: "Shut the bone in on its two open sides, and put a gnome on the right of each flag. One gnome can do both jobs.",
    }
    :parterre => Story {
      title: "The Parterre",
      brief: "Lady Ashcombe wants four cherries in a square. Her garden has two grown trees, and in a garden that old, Mungo remembers three things.",
      hint: "One pot is missing. A lavender in the very middle serves all four flags, and the one at the back right still needs a rose, at I4.",
    }
    :two_bones => Story {
      title: "Two Bones",
      brief: "The Lindqvist twins want two maples each. Mungo has a bone on either side, and thinks of one each day. You can move your pieces overnight.",
      hint: "Use the gnomes and the rose on the left today. Pick them up tonight, and use the pots and the lavender on the right.",
    }
    :new_tricks => Story {
      title: "New Tricks",
      brief: "The potter has nothing but pots, and Mungo isn't thinking of pots at all. But each time he reburies a bone, he learns its new place afresh.",
      hint: "Today, pots at C5 and B6 steer him into hiding the bone at A6. Tomorrow, move them to I6 and K6 to copy that corner.",
    }
    :old_orchard => Story {
      title: "The Old Orchard",
      brief: "Three last trees will complete the orchard. Among so many old ones, Mungo remembers four things, and he'll pass his bone on the way.",
      hint: "Two flags need a gnome, and one rose serves the pair on the right. Then block the way along the front of the pond, with the hedge at F5.",
    }
    :own_garden => Story {
      title: "Your Own Garden",
      brief: "No flags, no deadline, and a barrow that never empties. Lay it out as you like, and get Mungo to dig you an orchard.",
      hint: none,
    }
  }
}
