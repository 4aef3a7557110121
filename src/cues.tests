import ./town

fn read(text: Str) -> Phrase? { phrase(sentences.split(town.map(), text)[0].tokens) }

expect read("Turn left at the church") == Phrase { cue: :side(:left), size: 2 }
expect read("Bear slightly to your right") == Phrase { cue: :side(:right), size: 5 }

expect read("Take the second turning on the left")
  == Phrase { cue: :side(:left), size: 7, count: Count { number: 2 } }

expect read("Take the right-hand fork") == Phrase { cue: :side(:right), size: 5 }
expect read("Turn left, again uphill") == Phrase { cue: :side(:left), size: 2 }
expect read("left into Mill Lane") == Phrase { cue: :side(:left), size: 1 }
expect read("Turn around") == Phrase { cue: :side(:behind), size: 2 }
expect read("Retrace your steps") == Phrase { cue: :side(:behind), size: 3 }
expect read("Carry on straight ahead") == Phrase { cue: :side(:ahead), size: 4 }
expect read("Head north Mill Lane") == Phrase { cue: :compass(:north), size: 2 }
expect read("Walk south-westwards") == Phrase { cue: :compass(:southwest), size: 3 }

expect read(each("Follow it", "Take North Road", "Walk 50 m", "Continue along"))
  == Phrase { cue: :onward, size: 1 }

expect read(each("Take a moment", "Look left", "Keep an eye out", "Right down the middle")) is none
expect read(each("Take leafy Mill Lane", "Join the busy High Street"))?.cue == :onward
expect read(each("Take in Mill Lane", "Take heed, Mill Lane is busy")) is none
