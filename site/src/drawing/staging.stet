// Works out the scene for a trial.
import ../model/trial { Trial }
import ./pose
import ./scene { Light, Scene }
import ./vector { Vector }

// The grown antlers under a sky that hasn't yet settled, with each star's reach marked.
pub fn waiting(trial: Trial) -> Scene {
  lights = trial.stages[0].seats.map(seat => Light {
    place: Vector.of(seat.star.place),
    weight: seat.star.weight,
    reach: if seat.tip is none { :loose } else { :caught },
  })

  Scene { bones: pose.upright(trial.branches()), lights, figure: trial.autumn.figure }
}
