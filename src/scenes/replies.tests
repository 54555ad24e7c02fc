// What he says to a word that doesn't steer him, and to an interruption.
import server/scenarios
import /src/main { answers, run_game, with_game, word_by_word }

with scenarios

test "he doesn't say that there's no way to a subject that he's about to name" {
  with_game(() => {
    said = answers(42185, ["mm", "wait", "station", "mm"])
    expect said[3].contains("she married a man from the STATION")
    expect not said[2].contains("can't get there from here")
  })
}

test "he doesn't hint at a story that he has just finished as if it were to come" {
  with_game(() => {
    said = answers(83810, ["siren", "mm", "padlock", "x", "library"])
    expect said[2].contains("He's on: CYRIL, 4 of 4 told") and said[4].contains("story of CYRIL")
    expect not said[4].contains("jumping ahead") and said[4].contains("I've told you")
  })
}

test "he doesn't say that he's just coming to a subject that he has passed" {
  with_game(() => {
    said = answers(54, ["dipstick", "mm", "dipstick", "dipstick"])
    expect said[1].contains("And there was the DIPSTICK")
    expect said[2].starts_with(
      "dipstick The DIPSTICK? I've gone past that. Ask me again. —we went again the next year"
    )
    expect said[3].starts_with("dipstick The DIPSTICK! Now you've said it.")
  })
}

test "a subject that he has passed still goes into the notes" {
  with_game(() => {
    said =
      answers(190, ["mm", "logbook", "mm", "bandstand", "mm", "bandstand", "dipstick", "notes"])
    expect said[6].starts_with("dipstick The DIPSTICK? I've gone past that. Ask me again. —second.")
    expect said[6].contains("The way to the DIPSTICK is through the BANDSTAND.")
  })
}

test "he may have passed a subject in the story that he goes back to" {
  lines =
    word_by_word("station mm mm pruitt mm mm silas chapel marrow silas padlock mm pruitt lomax")
  with_game(() => {
    said = answers(7, lines)
    expect said[0].starts_with("station The STATION? I'm just coming to that")
    expect said[13].starts_with(
      "lomax LOMAX? I've gone past that. Ask me again. I never finished, did I? Back to the CHAPEL."
    )
  })
}

test "he's still just coming to a subject that he names in that turn" {
  with_game(() => {
    said = answers(4, ["mabel", "hotel"])
    expect said[0].starts_with("mabel MABEL? I'm just coming to that, if you'd let me speak.")
    expect said[1].starts_with("hotel The HOTEL? I'm just coming to that, if you'd let me speak.")
  })
}

test "he answers a first wait that leaves him on his story, and it takes a minute" {
  with_game(() => {
    after_wait = run_game("--seed 4", ["wait", "wait"]).stdout.cut_text("> wait\n\n").1
    expect (after_wait else "") == """
      Wait? There's nothing to go back to, so I'll press on.

      —a man in Goole. Name of Dennis. People came hoping for their late husbands
      and got Dennis, wondering what colour to do the fence. And you did get
      caught up in it. MABEL never missed a week, and wept openly when—

        | Bus in 61 min. He's on: OLIVE, 2 of 4 told
        | Need: SIREN, LOGBOOK, DIPSTICK
        | Words: MABEL
      > wait

      There, it's gone. I know I'd mentioned MABEL, so we'll go from there.

      My sister MABEL has not spoken to me for nineteen years. She used to come up
      on Sundays to do it. It began over which of us was to have the WARDROBE,
      when I said, quite lightly, that she had—

        | Bus in 60 min. He's on: MABEL, 1 of 4 told
        | Need: SIREN, LOGBOOK, DIPSTICK
        | Cut off: [##..........] OLIVE
        | Words: OLIVE, WARDROBE

      You back away down the path. At the second bend you can still hear him.


      """
  })
}

test "later in a visit too, he answers an interruption that leaves him on his story" {
  with_game(() => {
    said = answers(7, ["mm", "mm", "mm", "mm", "Well, stop there"])
    expect said[4].starts_with(
      "wait Wait? There's nothing to go back to, so I'll press on. —ironed."
    )
    expect said[4].contains("Bus in 56 min. He's on: STATION, 2 of 4 told")
  })
}
