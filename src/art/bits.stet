// What comes off each noun when it's hit. Each bit stands on the origin.
import ../lexicon { Noun }

// A | separates the sketch's lines.
table strokes_of(noun: Noun) -> Str {
  :aunt         => "paint ~ -4,1! -3.6,4.6 0,5.8 3.6,4.6 4,1! z|deep ~ -8,0.6! 0,2.2 8,0.6! 0,0 z|line 3,3 6,6|white o 6.6,6.6 1.4,1.4"
  :cook         => "paint ~ -3.4,2! -5.6,4.4 -4.6,7 -2.4,7.2! 0,8.8 2.4,7.2! 4.6,7 5.6,4.4 3.4,2! z|white -3.4,0 3.4,0 3.4,2 -3.4,2 z"
  :king         => "deep -4,0 -5.6,6 -2.3,3.4 0,7.4 2.3,3.4 5.6,6 4,0 z|white o -5.8,6.6 0.8,0.8; o 5.8,6.6 0.8,0.8"
  :witch        => "deep ~ -3.6,1! -1,6 1.4,9.6 6,9! 3,7! 3.6,1! z|paint ~ -7.6,0! 0,2.2 7.6,0.6! 0,0 z"
  :sailor       => "paint ~ -4,1.8! -6.4,4 0,5.6 6.4,4 4,1.8! z|deep -4,0 4,0 4,2 -4,2 z; o 0,6.6 1.4,1.3"
  :goose        => "deep ~ 0,1.6! -3,5 -2,9.4 1.4,12! 3.2,8! 1.8,7.2! 3,6! 2.2,3 z|line ~ 0.4,0 0,4 0.8,9.6"
  :dachshund    => "deep ~ -3,1.2! -5.4,0 -6.2,1.4 -5.2,2.4! -6.2,3.4 -5.4,4.8 -3,3.6! 3,3.6! 5.4,4.8 6.2,3.4 5.2,2.4! 6.2,1.4 5.4,0 3,1.2! z"
  :pig          => "deep o 0,3.6 4.6,3.6|dark o -1.6,3.6 0.6,1.1; o 1.6,3.6 0.6,1.1"
  :snail        => "deep o 0,4.4 4.6,4.4|line ~ -1,0.1 -2.8,3.4 -1,6.8 2.4,5.8 2.2,2.8 -0.2,3 0.4,4.8"
  :elephant     => "deep ~ -3,8! 1,9.6 5.4,7 4.6,2.4 0,0 -3.6,2.6! -2.4,5.4 z|line ~ -0.6,7 2.4,6.4 1.6,3"
  :frog         => "deep -1,0 -5.6,6.4 -2,5.4 0,8 2,5.4 5.6,6.4 1,0 z|paint o -5.6,6.6 1,1; o 0,8 1,1; o 5.6,6.6 1,1"
  :owl          => "deep ~ -6,7.6! 0,5.8 6,7.6! 6.4,2.6 3.4,0 0,0.8! -3.4,0 -6.4,2.6 z|white o -3,3.4 2,2; o 3,3.4 2,2|dot -3,3.4 3,3.4"
  :ladder       => "deep 1.5 -3,3 3,3; -3,7 3,7|deep 1.7 -3.4,0.8 -3,10.4; 3.4,0.8 3,9"
  :plum_cake    => "deep -6,0 6,0 6,5.6 -6,4 z|white 1.2 -5.4,2 5.4,2.8|deep o 2.6,7 2.2,2"
  :umbrella     => "line ~ 0,6 0,1 -1.2,0 -2.4,1.2|deep ~ -7,5! -4,9 0,10 4,9 7,5! 4.6,6 2.4,5! 0,6 -2.4,5! -4.6,6 z"
  :piano        => "deep -6,4.4 6,4.4 6,7 -6,7 z|white -6,0 6,0 6,4.4 -6,4.4 z|line -3,0 -3,4.4; 0,0 0,4.4; 3,0 3,4.4|dark 1 -3,2.4 -3,4; 0,2.4 0,4"
  :cactus       => "deep 2.6 ~ 0,3 3.6,3.6 4.4,7|deep 4 0,2 0,8|line -2,3 -4,2.6; -2,6 -4,6.4; -1.4,9.4 -2.8,11; 5.6,5 7.4,4.6; 5,8 6,9.6"
  :cuckoo_clock => "line 0,0 2,0.8 -1.6,1.8 1.6,2.8 0,3.6|deep ~ 7,8! 4,7 3,4.4 -1,3.4 -4,5 -5.4,8.4! -0.4,7! 2,9.8 4,8.8! z|dot 2.4,7.9"
  :watering_can => "deep -3.4,0 -0.4,0 2,6 0.4,6.6 z; 0,6.4 1,10 6,7 2.4,5.4 z|line 3.6,10.2 4.2,11.8; 5.6,9 7,10.4"
  :pretzel      => "deep 2 ~ 3,2 -1,6.6 -4,7.4 -5.2,4 -3,1.4 0,1; ~ 0,1 3,1.4 5.2,4 4,7.4 1,6.6 -3,2"
  :sofa         => "deep ~ -5.4,0! -4.4,3.4 -5.4,7! 0,6 5.4,7! 4.4,3.4 5.4,0! 0,0.8 z|white o 0,3.4 0.9,0.9"
  :bicycle      => "deep o 0,5.2 5.2,5.2|white o 0,5.2 3.2,3.2|line -3.2,5.2 3.2,5.2; -1.6,2.4 1.6,8; -1.6,8 1.6,2.4"
  :boot         => "deep ~ -4,9! -4,0! 5.6,0! 5,2.6 1.4,4! 1.4,9! z|line -4,1 5.6,1; -4,7.4 1.4,7.4"
  :bathtub      => "deep ~ -4,4! 0,4.8 4,4! 5,0! -5,0! z|paint o -2.6,5.6 1.8,1.8; o 1.6,6.4 2.2,2.2; o -1.6,9.6 1,1"
}

pub fn drawing_of(noun: Noun) -> Text { strokes_of(noun).replace("|", "\n") }
