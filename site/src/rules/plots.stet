// The gardens to play in: jobs for the neighbors, each a puzzle, and then one of your own.
import json { Json }
import ./garden { Piece, Species }
import ./plan { Plan }

// `barrow` has every piece that may be out at once. Using no more than `par` earns a gold rosette.
pub data Job { barrow: List<Piece>, par: Int, species: Species, days: Int = 1, hint: Text }

// Your own garden has no job, and so no limits.
pub data Plot { title: Text, brief: Text, job: Job?, plan: Plan }

pub type PlotName = behind_the_pot | two_bones | own_garden

pub PlotName is Json

const plots: List<Plot> = PlotName.all.map(describe)

pub fn PlotName.plot(self) -> read Plot { plots[Int(self)] }

fn describe(name: PlotName) -> Plot {
  match name {
    :behind_the_pot => Plot {
      title: "Behind the Pot",
      brief: "Mrs. Okafor wants an apple tree at the flag, and a tree needs one of Mungo's holes. Make that spot look like the place where he left his bone.",
      job: Job {
        barrow: [:pot],
        par: 1,
        species: :apple,
        hint: "The flag is already two steps from a rose. Put the pot just in front of it, at E4.",
      },
      plan: Plan("""
        . K . . . . . L L H H
        . @ . . . . . . . . .
        . = . . x . R . . . .
        . = . . . . . . . . .
        . = . . . . . . 1 . R
        . = . . . . . . P . .
        H = H ~ ~ . . . . . .
        """),
    }
    :two_bones => Plot {
      title: "Two Bones",
      brief: "The Lindqvist twins want two maples each. Mungo has a bone on either side, and thinks of one each day. You can move your pieces overnight.",
      job: Job {
        barrow: [:gnome, :gnome, :pot, :pot, :rose, :lavender],
        par: 3,
        species: :maple,
        days: 2,
        hint: "Use the gnomes and the rose on the left today. Pick them up tonight, and use the pots and the lavender on the right.",
      },
      plan: Plan("""
        H H . . . K . . . H H
        . . . . . @ . . . . .
        . . . x . . . x . . .
        . R . . . ~ . . . L .
        . . . . . ~ . . . . .
        . 1 G . x . x . P 2 .
        . . . . . . . . . . .
        """),
    }
    :own_garden => Plot {
      title: "Your Own Garden",
      brief: "No flags, no deadline, and a barrow that never empties. Lay it out as you like, and get Mungo to dig you an orchard.",
      job: none,
      plan: Plan("""
        H H H . . K . . . . A
        . . . . . @ . . . . .
        . R . . . = . . . 2 G
        . . 1 . . = . . . . .
        . . P . . . . . . . .
        . . . . . . L 3 . ~ ~
        . . . . . . . . ~ ~ ~
        """),
    }
  }
}
