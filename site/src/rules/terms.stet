// What a job or a challenge asks for, and the limits that it sets.
import ./garden { Garden, Piece, Species }
import ./grid { Spot }

pub data Terms {
  // This is the garden as the job began or the challenge was set. All that it had must stay.
  garden: Garden,
  flags: List<Spot>,
  barrow: List<Piece>,
  par: Int,
  // It's none if any will do.
  species: Species?,
  // It's lost if a flag has no hole once this many days have gone.
  last_day: Int,
}
