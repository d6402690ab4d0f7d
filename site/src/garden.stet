// The sunflower that the page shows.
import ./angles
import ./melody
import ./sunflower { Sunflower }

const first_melody = melody.parse("A3 C D E G A G E - D C")

pub var flower = Sunflower(first_melody, angles.golden)
