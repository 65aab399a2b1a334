// The vocabulary, and how each word is inflected. Every noun is singular and definite.

pub type Gender = masculine | feminine | neuter
pub type Case = nominative | accusative | dative | genitive
pub type Kind = person | animal | thing

// `oblique` is the form for the accusative and the dative, which differs only in a weak noun.
pub table Noun | gender: Gender | plain: Str | oblique: Str | possessive: Str | english: Str
    | kind: Kind {
  aunt         | :feminine  | "Tante"          | "Tante"          | "Tante"           | "aunt"         | :person
  cook         | :masculine | "Koch"           | "Koch"           | "Kochs"           | "cook"         | :person
  king         | :masculine | "König"          | "König"          | "Königs"          | "king"         | :person
  witch        | :feminine  | "Hexe"           | "Hexe"           | "Hexe"            | "witch"        | :person
  sailor       | :masculine | "Matrose"        | "Matrosen"       | "Matrosen"        | "sailor"       | :person
  goose        | :feminine  | "Gans"           | "Gans"           | "Gans"            | "goose"        | :animal
  dachshund    | :masculine | "Dackel"         | "Dackel"         | "Dackels"         | "dachshund"    | :animal
  pig          | :neuter    | "Schwein"        | "Schwein"        | "Schweins"        | "pig"          | :animal
  snail        | :feminine  | "Schnecke"       | "Schnecke"       | "Schnecke"        | "snail"        | :animal
  elephant     | :masculine | "Elefant"        | "Elefanten"      | "Elefanten"       | "elephant"     | :animal
  frog         | :masculine | "Frosch"         | "Frosch"         | "Frosches"        | "frog"         | :animal
  owl          | :feminine  | "Eule"           | "Eule"           | "Eule"            | "owl"          | :animal
  ladder       | :feminine  | "Leiter"         | "Leiter"         | "Leiter"          | "ladder"       | :thing
  plum_cake    | :masculine | "Pflaumenkuchen" | "Pflaumenkuchen" | "Pflaumenkuchens" | "plum-cake"    | :thing
  umbrella     | :masculine | "Schirm"         | "Schirm"         | "Schirms"         | "umbrella"     | :thing
  piano        | :neuter    | "Klavier"        | "Klavier"        | "Klaviers"        | "piano"        | :thing
  cactus       | :masculine | "Kaktus"         | "Kaktus"         | "Kaktus"          | "cactus"       | :thing
  cuckoo_clock | :feminine  | "Kuckucksuhr"    | "Kuckucksuhr"    | "Kuckucksuhr"     | "cuckoo-clock" | :thing
  watering_can | :feminine  | "Gießkanne"      | "Gießkanne"      | "Gießkanne"       | "watering-can" | :thing
  pretzel      | :feminine  | "Brezel"         | "Brezel"         | "Brezel"          | "pretzel"      | :thing
  sofa         | :neuter    | "Sofa"           | "Sofa"           | "Sofas"           | "sofa"         | :thing
  bicycle      | :neuter    | "Fahrrad"        | "Fahrrad"        | "Fahrrads"        | "bicycle"      | :thing
  boot         | :masculine | "Stiefel"        | "Stiefel"        | "Stiefels"        | "boot"         | :thing
  bathtub      | :feminine  | "Badewanne"      | "Badewanne"      | "Badewanne"       | "bathtub"      | :thing
}

pub fn Noun.is_alive(self) -> Bool { @kind != :thing }

pub type Living = Noun where it.is_alive()

pub fn living() -> List<Living> { Noun.all.filter_map(noun => Living.of(noun)) }

// Takes its German name or its English one, spelled exactly.
pub fn find_living(name: Str) -> Living? {
  living().first_where(noun => name == noun.plain or name == noun.english)
}

pub fn Noun.german(self, case: Case) -> Str {
  match case {
    :nominative => @plain
    :accusative | :dative => @oblique
    :genitive => @possessive
  }
}

pub table article(gender: Gender, case: Case) -> Str {
  :masculine            | :nominative                => "der"
  :masculine            | :accusative                => "den"
  :feminine             | :nominative or :accusative => "die"
  :feminine             | :dative or :genitive       => "der"
  :neuter               | :nominative or :accusative => "das"
  :masculine or :neuter | :dative                    => "dem"
  :masculine or :neuter | :genitive                  => "des"
}

pub fn relative_pronoun(gender: Gender, case: Case) -> Str {
  if case != :genitive {
    article(gender, case)
  } else if gender == :feminine {
    "deren"
  } else {
    "dessen"
  }
}

pub table english_pronoun(kind: Kind, case: Case) -> Str {
  _      | :genitive   => "whose"
  :thing | :dative     => "to-which"
  :thing | _           => "which"
  _      | :nominative => "who"
  _      | :accusative => "whom"
  _      | :dative     => "to-whom"
}

// An adjective's ending after a definite article.
pub table weak_ending(gender: Gender, case: Case) -> Str {
  _                    | :nominative => "e"
  :feminine or :neuter | :accusative => "e"
  _                    | _           => "en"
}

pub table Adjective | stem: Str    | english: Str   | is_for_the_living: Bool {
  outraged          | "empört"     | "outraged"     | true
  unsuspecting      | "ahnungslos" | "unsuspecting" | true
  sleepy            | "schläfrig"  | "sleepy"       | true
  polite            | "höflich"    | "polite"       | true
  grumpy            | "mürrisch"   | "grumpy"       | true
  brave             | "tapfer"     | "brave"        | true
  precious          | "kostbar"    | "precious"     | false
  wobbly            | "wacklig"    | "wobbly"       | false
  borrowed          | "geliehen"   | "borrowed"     | false
  brand_new         | "nagelneu"   | "brand-new"    | false
  suspicious        | "verdächtig" | "suspicious"   | false
  innocent          | "unschuldig" | "innocent"     | false
}

// These are in the order that German prefers: why, how and where. None of them has to merge with
// its article, as "in dem" would.
pub table Preposition | german: Str | english: Str | case: Case {
  despite             | "trotz"     | "despite"    | :genitive
  because_of          | "wegen"     | "because-of" | :genitive
  together_with       | "mit"       | "with"       | :dative
  without             | "ohne"      | "without"    | :accusative
  beside              | "neben"     | "beside"     | :dative
  behind              | "hinter"    | "behind"     | :dative
  under               | "unter"     | "under"      | :dative
  upon                | "auf"       | "on"         | :dative
}

pub table Adverb | german: Str | english: Str {
  yesterday      | "Gestern"   | "Yesterday"
  today          | "Heute"     | "Today"
  sadly          | "Leider"    | "Sadly"
  allegedly      | "Angeblich" | "Allegedly"
  recently       | "Neulich"   | "Recently"
  naturally      | "Natürlich" | "Naturally"
  finally        | "Endlich"   | "Finally"
}

pub type Form =
  | participle  // It ends the main clause, after "hat".
  | past        // It ends a relative clause, and takes an accusative.
  | giving      // The same, and it takes a dative too.

pub table Verb | german: Str  | english: Str | form: Form {
  bought       | "gekauft"    | "bought"     | :participle
  insulted     | "beleidigt"  | "insulted"   | :participle
  eaten        | "gegessen"   | "eaten"      | :participle
  devoured     | "gefressen"  | "eaten"      | :participle
  married      | "geheiratet" | "married"    | :participle
  arrested     | "verhaftet"  | "arrested"   | :participle
  ironed       | "gebügelt"   | "ironed"     | :participle
  kissed       | "geküsst"    | "kissed"     | :participle
  inherited    | "geerbt"     | "inherited"  | :participle
  sought       | "suchte"     | "sought"     | :past
  tickled      | "kitzelte"   | "tickled"    | :past
  admired      | "bewunderte" | "admired"    | :past
  painted      | "malte"      | "painted"    | :past
  washed       | "wusch"      | "washed"     | :past
  hid          | "versteckte" | "hid"        | :past
  polished     | "polierte"   | "polished"   | :past
  chased       | "jagte"      | "chased"     | :past
  bit          | "biss"       | "bit"        | :past
  found        | "fand"       | "found"      | :past
  praised      | "lobte"      | "praised"    | :past
  stole        | "stahl"      | "stole"      | :past
  gave         | "schenkte"   | "gave"       | :giving
  lent         | "lieh"       | "lent"       | :giving
  showed       | "zeigte"     | "showed"     | :giving
  brought      | "brachte"    | "brought"    | :giving
  promised     | "versprach"  | "promised"   | :giving
  owed         | "schuldete"  | "owed"       | :giving
}

// German has one word for a person's eating, and another for an animal's.
pub fn Verb.done_by(self, subject: Noun) -> Verb {
  if self == :eaten and subject.kind == :animal { :devoured } else { self }
}
