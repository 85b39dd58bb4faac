// The gardens to play in: jobs for the neighbors, each a puzzle, and then one of your own. A save
// is checked against these plans and limits. Their titles, briefs and hints are in stories.stet.
import json { Json }
import ./garden { Piece, Species }
import ./plan { Plan }
import ./terms { Terms }

// `barrow` has every piece that may be out at once. Using no more than `par` earns a gold rosette.
pub data Job { barrow: List<Piece>, par: Int, species: Species, days: Int = 1 } where days >= 1

// Your own garden has no job, and so no limits.
pub data Plot { job: Job?, plan: Plan }
  where (job is none) == plan.flags.is_empty() and not plan.garden.has(:hole)

pub type PlotName =
  | behind_the_pot
  | gnome_from_gnome
  | long_way_round
  | too_many_pots
  | one_of_a_kind
  | parterre
  | two_bones
  | new_tricks
  | old_orchard
  | own_garden

pub PlotName is Json

const plots: List<Plot> = PlotName.all.map(plot_named)

pub fn PlotName.plot(self) -> read Plot { plots[Int(self)] }

pub fn Plot.terms(self) -> Terms? {
  Job { barrow, par, species, days } = try @job
  Terms { garden: @plan.garden, flags: @plan.flags, barrow, par, species, last_day: days }
}

pub fn PlotName.next(self) -> PlotName { PlotName.all.get(Int(self) + 1) else :own_garden }

fn plot_named(name: PlotName) -> Plot {
  match name {
    :behind_the_pot => Plot {
      job: Job { barrow: [:pot], par: 1, species: :apple },
      plan: Plan("""
        . K . . . . . L L H H
        . @ . . . . . . . . .
        . = . . x . R . . . .
        . = . . . . . . . . .
        . = . . . . . . 1 . R
        . = . . . . . . P . .
        H = H ~ ~ . . . . . .
        """),
    }
    :gnome_from_gnome => Plot {
      job: Job { barrow: [:gnome, :gnome, :lavender, :lavender], par: 3, species: :cherry },
      plan: Plan("""
        R R . . . . . . . K .
        . . . . . . . . . @ .
        . . . . . . x . . = .
        . L . . . . . . . = .
        . . . . x . . . . = .
        . 1 G . . . . . . = P
        . . . . . . ~ ~ . = P
        """),
    }
    :long_way_round => Plot {
      job: Job { barrow: [:birdbath, :hedge, :hedge], par: 2, species: :maple },
      plan: Plan("""
        L L . . H K . . . . A
        . . . . H @ . . . . .
        . . . . . = . . . . .
        B 1 . . H . ~ ~ . . .
        . . . . H . ~ ~ . x .
        . R . . H . . . . . R
        . . . . . . . . . . .
        """),
    }
    :too_many_pots => Plot {
      job: Job { barrow: [:pot, :path, :path, :path, :path, :path], par: 4, species: :apple },
      plan: Plan("""
        K . . L L L L L L L .
        @ . . . . . . . . . .
        = . . . . . . . . x .
        = . . P P P P P P . .
        = . . . . . . . . . .
        = . ~ ~ . . . . L . 1
        = . ~ ~ . A . . . . P
        """),
    }
    :one_of_a_kind => Plot {
      job: Job { barrow: [:gnome, :gnome, :hedge, :hedge], par: 3, species: :cherry },
      plan: Plan("""
        . K . . . . . . . R R
        . @ . . . . . . . . R
        . = . . . . . B . . .
        . = . . . x . 1 G . .
        . = . . . . . . . . .
        . = . x . . . . . . .
        L = L . . . . ~ ~ . M
        """),
    }
    :parterre => Plot {
      job: Job { barrow: [:pot, :rose, :rose, :lavender, :lavender], par: 3, species: :cherry },
      plan: Plan("""
        A . . H . K . H . . A
        . . . . . @ . . . . .
        . . . . x . x . . . .
        . . R . P . . . . L .
        . . . . x . x . . . .
        . . . . P . P . . 1 .
        ~ ~ . . . . . R . P .
        """),
    }
    :two_bones => Plot {
      job: Job {
        barrow: [:gnome, :gnome, :pot, :pot, :rose, :lavender],
        par: 3,
        species: :maple,
        days: 2,
      },
      plan: Plan("""
        H H . . . K . . . H H
        . . . . . @ . . . . .
        . . . x . . . x . . .
        . R . . . ~ . . . L .
        . . . . . ~ . . . . .
        . 1 G . x . x . P 2 .
        . . . . . . . . . . .
        """),
    }
    :new_tricks => Plot {
      job: Job { barrow: [:pot, :pot, :pot], par: 2, species: :apple, days: 2 },
      plan: Plan("""
        . . . . . . . . . K C
        . . G . . . . . . @ .
        . . . . . . . . . = .
        . B . . . . . . . . .
        . 1 . . . . . . . . .
        . . G . . x . x . x .
        L L L L L L L L L L L
        """),
    }
    :old_orchard => Plot {
      job: Job { barrow: [:gnome, :gnome, :rose, :rose, :hedge], par: 4, species: :apple },
      plan: Plan("""
        . . . L L . K . . . .
        . A . . . . @ . . M .
        . . x . . . . . x G .
        . . . R ~ ~ ~ . . . .
        . . . . . . . . x . .
        . C . 1 G . . . . A .
        . . . . M . . . . . .
        """),
    }
    :own_garden => Plot {
      job: none,
      plan: Plan("""
        H H H . . K . . . . A
        . . . . . @ . . . . .
        . R . . . = . . . 2 G
        . . 1 . . = . . . . .
        . . P . . . . . . . .
        . . . . . . L 3 . ~ ~
        . . . . . . . . ~ ~ ~
        """),
    }
  }
}
