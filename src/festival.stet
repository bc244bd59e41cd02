// The festival that follows a win. Each mat toasts a different creature who will someday breathe.
import random
import ./day { max_mats }
import ./prose { listed, paragraph }
import ./sea { Sea }

const salutations: List<Text> = [
  "Esteemed slimes, distinguished films, and honored scums of every latitude!",
  "Filaments, colonies, countrymats! Lend me the ears that nobody has invented!",
  "Dearly beloved, and dearly adhered to the same rock!",
  "O most verdant, most viscous, most magnificently motionless company!",
  "Pray silence, you sun-drunk, salt-crusted, splendidly single-celled multitudes!",
]

const flourishes: List<Text> = [
  "rises a full tenth of a millimeter",
  "taps a grain of sand for silence",
  "unrolls a speech several tides long",
  "glistens with barely contained emotion",
  "divides in two, so as to lead the applause",
  "turns a deeper and more ceremonial green",
  "clears what will one day be a throat",
]

const toasts: List<Text> = [
  "To the TRILOBITE, that ambulatory, many-hinged, crystal-eyed commissioner of the seabed! May it scuttle for three hundred million years on our account, and never once be asked to hurry!",
  "To the DRAGONFLY, as wide as a puddle and twice as pleased with itself, who will take this very air, this fizz of ours, and have the effrontery to stand on it!",
  "To TIKTAALIK, damp and dauntless, who will one day haul its chin onto the mud, take one astonished gulp, and doom all its descendants to getting up in the morning!",
  "To the BLUE WHALE, that cathedral of a sigh, who will climb all the way out of the sea, think better of it, and still come up to visit our handiwork every quarter of an hour!",
  "To the HUMMINGBIRD, a jewel with a pulse, who will spend in a single iridescent second what took us all of Tuesday to make, and will be worth every bubble!",
  "To the TARDIGRADE, plump, eight-legged and imperturbable, who will be able to do without our gift for years on end, and will have the good manners to come back for it!",
  "To the OCTOPUS, three-hearted, blue-blooded and boneless as a rumor! May it open every jar, and may it suspect, alone among the beasts, that somebody arranged all this!",
  "To the SAUROPOD, whose every breath must set out on so long a journey down so preposterous a neck that it ought to pack a lunch! We have made extra!",
  "To the DOG, who will thrust its whole ecstatic face from the window of a moving car, and so become the only creature ever to appreciate the atmosphere as much as it deserves!",
  "To the SLOTH, who will breathe seldom, slowly and upside down, and who will grow a little of our family in its fur, for old times' sake!",
  "To the BAR-HEADED GOOSE, who will cross the highest mountains on the thinnest scrapings of our generosity, and have enough left over to honk about it!",
  "To the NEWBORN HUMAN, furious, purple and perfect, who will receive our present, two billion years in the wrapping, and use it at once to complain!",
  "To the GEOLOGIST, sunburnt and sandwich-laden, who will crack open these very stripes, understand at last what we did here, and gasp! That gasp, dear friends, is ours!",
  "To the BAGPIPER, for we give this gift freely, and without conditions, and we must be brave about what some will do with it!",
  "To the SLEEPING CAT, who will lie in our own beloved sunlight, doing nothing whatever, and turn the labor of ten trillion ancestors into a small, continuous purr!",
]

const benedictions: List<Text> = [
  "Whereupon the sky, which has been a sullen orange since the beginning of the world and had no plans to change, blushes slowly, helplessly and permanently blue.",
  "A moment's silence is kept for the anaerobes, who were invited, and who have sent their regrets from a safe distance under the mud. Then the dancing, which is imperceptible, goes on for a billion years.",
  "The planet says that you shouldn't have, that it had no idea, and that it has nothing to wear. It is presented with an ozone layer, and is too moved to speak.",
  "It is resolved, unanimously and photosynthetically, that every breath hereafter, be it gasp, yawn, hiccup or aria, shall count as a thank-you note.",
]

const finale = "And that was the last and widest of the seas. There is no more iron to rust and no more sky to fill. Somewhere, a long time from now, somebody is reading this, and has just breathed in. You're welcome."

pub fn celebrate(sea: Sea, names: [Text], seed: u64) -> Text {
  proved require names.size <= max_mats

  var rng = random.new(seed)
  var paragraphs: List<Text> = [
    "{pick(edit rng, salutations)} Be it known to every shore that {listed(names)}, "
      + "having rusted the whole of {sea.title} with nothing but sunshine and innuendo, "
      + "have leapt out from behind the Archean and given the planet its first breath. "
      + "Let there be toasts!",
  ]

  gestures = rng.sample(flourishes, names.size)
  speeches = rng.sample(toasts, names.size)
  for seat, name in names {
    paragraphs.push("{name} {gestures[seat]}: \"{speeches[seat]}\"")
  }

  paragraphs.push(pick(edit rng, benedictions))
  if sea.next() is none { paragraphs.push(finale) }

  "\n  o O o . o O o .   SURPRISE!   . o O o . o O o\n\n"
    + paragraphs.map(text => paragraph("", text)).join("\n")
}

fn pick(edit rng: random.Rng, choices: [Text]) -> Text {
  proved require choices.size > 0

  choices[rng.below(choices.size)]
}
