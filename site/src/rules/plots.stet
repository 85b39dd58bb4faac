// The gardens to play in: jobs for the neighbors, each a puzzle, and then one of your own.
import json { Json }
import ./garden { Piece, Species }
import ./plan { Plan }
import ./terms { Terms }

// `barrow` has every piece that may be out at once. Using no more than `par` earns a gold rosette.
pub data Job { barrow: List<Piece>, par: Int, species: Species, days: Int = 1, hint: Text }
  where days >= 1

// Your own garden has no job, and so no limits.
pub data Plot { title: Text, brief: Text, job: Job?, plan: Plan }
  where (job is none) == plan.flags.is_empty() and not plan.garden.has(:hole)

pub type PlotName =
  | behind_the_pot
  | gnome_from_gnome
  | long_way_round
  | too_many_pots
  | one_of_a_kind
  | parterre
  | two_bones
  | new_tricks
  | old_orchard
  | own_garden

pub PlotName is Json

const plots: List<Plot> = PlotName.all.map(describe)

pub fn PlotName.plot(self) -> read Plot { plots[Int(self)] }

pub fn Plot.terms(self) -> Terms? {
  Job { barrow, par, species, days, .. } = try @job
  Terms { garden: @plan.garden, flags: @plan.flags, barrow, par, species, last_day: days }
}

pub fn PlotName.next(self) -> PlotName { PlotName.all.get(Int(self) + 1) else :own_garden }

fn describe(name: PlotName) -> Plot {
  match name {
    :behind_the_pot => Plot {
      title: "Behind the Pot",
      brief: "Mrs. Okafor wants an apple tree at the flag, and a tree needs one of Mungo's holes. Make that spot look like the place where he left his bone.",
      job: Job {
        barrow: [:pot],
        par: 1,
        species: :apple,
        hint: "The flag is already two steps from a rose. Put the pot just in front of it, at E4.",
      },
      plan: Plan("""
        . K . . . . . L L H H
        . @ . . . . . . . . .
        . = . . x . R . . . .
        . = . . . . . . . . .
        . = . . . . . . 1 . R
        . = . . . . . . P . .
        H = H ~ ~ . . . . . .
        """),
    }
    :gnome_from_gnome => Plot {
      title: "Gnome from Gnome",
      brief: "Mr. Pugh would like two cherries. When a hole turns out empty, Mungo tries the next look-alike, so one outing can dig both.",
      job: Job {
        barrow: [:gnome, :gnome, :lavender, :lavender],
        par: 3,
        species: :cherry,
        hint: "Each flag needs a gnome on its right. A diagonal counts as two steps, so one lavender at F4 serves both.",
      },
      plan: Plan("""
        R R . . . . . . . K .
        . . . . . . . . . @ .
        . . . . . . x . . = .
        . L . . . . . . . = .
        . . . . x . . . . = .
        . 1 G . . . . . . = P
        . . . . . . ~ ~ . = P
        """),
    }
    :long_way_round => Plot {
      title: "The Long Way Round",
      brief: "The vicar's flag is further from the kennel than the bone is, and Mungo always tries the nearer corner first. But he counts his steps on foot.",
      job: Job {
        barrow: [:birdbath, :hedge, :hedge],
        par: 2,
        species: :maple,
        hint: "Set the birdbath on the flag's left. Then close the gap in the hedge at E3, so that the bone is the longer walk.",
      },
      plan: Plan("""
        L L . . H K . . . . A
        . . . . H @ . . . . .
        . . . . . = . . . . .
        B 1 . . H . ~ ~ . . .
        . . . . H . ~ ~ . x .
        . R . . H . . . . . R
        . . . . . . . . . . .
        """),
    }
    :too_many_pots => Plot {
      title: "Too Many Pots",
      brief: "Miss Abara's row of pots fools Mungo already. He gives up after four empty holes, well short of her flag. He can't dig through a path, though.",
      job: Job {
        barrow: [:pot, :path, :path, :path, :path, :path],
        par: 4,
        species: :apple,
        hint: "Finish the row with your pot, at J4. Then pave three of the six look-alikes, so that the flag is his fourth hole.",
      },
      plan: Plan("""
        K . . L L L L L L L .
        @ . . . . . . . . . .
        = . . . . . . . . x .
        = . . P P P P P P . .
        = . . . . . . . . . .
        = . ~ ~ . . . . L . 1
        = . ~ ~ . A . . . . P
        """),
    }
    :one_of_a_kind => Plot {
      title: "One of a Kind",
      brief: "The Colonel's birdbath is an antique, and there's no getting another. But if Mungo can't reach a perfect match, he'll settle for half of one.",
      job: Job {
        barrow: [:gnome, :gnome, :hedge, :hedge],
        par: 3,
        species: :cherry,
        hint: "Shut the bone in on its two open sides, and put a gnome on the right of each flag. One gnome can do both jobs.",
      },
      plan: Plan("""
        . K . . . . . . . R R
        . @ . . . . . . . . R
        . = . . . . . B . . .
        . = . . . x . 1 G . .
        . = . . . . . . . . .
        . = . x . . . . . . .
        L = L . . . . ~ ~ . M
        """),
    }
    :parterre => Plot {
      title: "The Parterre",
      brief: "Lady Ashcombe wants four cherries in a square. Her garden has two grown trees, and in a garden that old, Mungo remembers three things.",
      job: Job {
        barrow: [:pot, :rose, :rose, :lavender, :lavender],
        par: 3,
        species: :cherry,
        hint: "One pot is missing. A lavender in the very middle serves all four flags, and the one at the back right still needs a rose, at I4.",
      },
      plan: Plan("""
        A . . H . K . H . . A
        . . . . . @ . . . . .
        . . . . x . x . . . .
        . . R . P . . . . L .
        . . . . x . x . . . .
        . . . . P . P . . 1 .
        ~ ~ . . . . . R . P .
        """),
    }
    :two_bones => Plot {
      title: "Two Bones",
      brief: "The Lindqvist twins want two maples each. Mungo has a bone on either side, and thinks of one each day. You can move your pieces overnight.",
      job: Job {
        barrow: [:gnome, :gnome, :pot, :pot, :rose, :lavender],
        par: 3,
        species: :maple,
        days: 2,
        hint: "Use the gnomes and the rose on the left today. Pick them up tonight, and use the pots and the lavender on the right.",
      },
      plan: Plan("""
        H H . . . K . . . H H
        . . . . . @ . . . . .
        . . . x . . . x . . .
        . R . . . ~ . . . L .
        . . . . . ~ . . . . .
        . 1 G . x . x . P 2 .
        . . . . . . . . . . .
        """),
    }
    :new_tricks => Plot {
      title: "New Tricks",
      brief: "The potter has nothing but pots, and Mungo isn't thinking of pots at all. But each time he reburies a bone, he learns its new place afresh.",
      job: Job {
        barrow: [:pot, :pot, :pot],
        par: 2,
        species: :apple,
        days: 2,
        hint: "Today, pots at C5 and B6 steer him into hiding the bone at A6. Tomorrow, move them to I6 and K6 to copy that corner.",
      },
      plan: Plan("""
        . . . . . . . . . K C
        . . G . . . . . . @ .
        . . . . . . . . . = .
        . B . . . . . . . . .
        . 1 . . . . . . . . .
        . . G . . x . x . x .
        L L L L L L L L L L L
        """),
    }
    :old_orchard => Plot {
      title: "The Old Orchard",
      brief: "Three last trees will complete the orchard. Among so many old ones, Mungo remembers four things, and he'll pass his bone on the way.",
      job: Job {
        barrow: [:gnome, :gnome, :rose, :rose, :hedge],
        par: 4,
        species: :apple,
        hint: "Two flags need a gnome, and one rose serves the pair on the right. Then block the way along the front of the pond, with the hedge at F5.",
      },
      plan: Plan("""
        . . . L L . K . . . .
        . A . . . . @ . . M .
        . . x . . . . . x G .
        . . . R ~ ~ ~ . . . .
        . . . . . . . . x . .
        . C . 1 G . . . . A .
        . . . . M . . . . . .
        """),
    }
    :own_garden => Plot {
      title: "Your Own Garden",
      brief: "No flags, no deadline, and a barrow that never empties. Lay it out as you like, and get Mungo to dig you an orchard.",
      job: none,
      plan: Plan("""
        H H H . . K . . . . A
        . . . . . @ . . . . .
        . R . . . = . . . 2 G
        . . 1 . . = . . . . .
        . . P . . . . . . . .
        . . . . . . L 3 . ~ ~
        . . . . . . . . ~ ~ ~
        """),
    }
  }
}
