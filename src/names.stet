// The names that the game invents.
import random { Rng }
import ./world { Sex }

pub const houses: List<Text> =
  listed("Valmont Ravenel Thorne Averil Corwen Delacourt Harrow Lisle Montclair Orsay Sable Wyvern")

const gentry: List<Text> = listed(
  "Ashby Brook Carrow Dunn Eastlake Fairley Greaves Holt Ives Kemp Lowe Marsh Nash Oakes Pell Quill"
)

const men: List<Text> = listed("""
  Alaric Aldous Anselm Baldwin Bertram Casimir Conrad Dorian Edmund Emeric Evrard Florian Gareth
  Godfrey Hugh Ivo Jasper Lambert Leopold Lucan Matthias Odo Osric Percival Ranulf Roland Sigmund
  Tancred Theobald Tristan Ulric Wystan
  """)

const women: List<Text> = listed("""
  Adela Agnes Alys Beatrix Blanche Cecily Clemence Constance Edith Eleanor Elspeth Emma Gisela Hedwig
  Helena Ida Imogen Isolde Joan Judith Leonor Mabel Maud Melisande Odile Petra Rosamund Sabine Sibyl
  Theodora Ursula Yolande
  """)

fn listed(names: Str) -> List<Text> { names.words().map(name => copy name) }

// Returns a full name that isn't in `taken`, unless they all are.
pub fn draw(edit rng: Rng, sex: Sex, surname: Str, taken: [Text]) -> Text {
  all = (if sex is :male { men } else { women }).map(given => "{given} {surname}")
  free = all.filter(name => not taken.has(name))
  rng.choice(free) else all[rng.below(all.size)]
}

pub fn gentry_surname(edit rng: Rng) -> Text { gentry[rng.below(gentry.size)] }
