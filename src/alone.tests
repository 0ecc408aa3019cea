// Whether a deed was done "alone".
import ./nouns { Noun }
import ./plays { expect_replies, verdict }
import ./plot/plot
import ./samples

test "a deed was done alone if no other of the doer's kind did it" {
  expect_replies(21, """
    Did the cook turn the statue alone? > That assumes the cook turned the statue, which isn't so.
    Did a woman turn the statue alone? > Yes. You're on to something. Now name exactly who and what.
    Did the duchess turn the statue alone? > Yes. That's 1 of 7 links.
    Did the goat crack the statue alone? > Yes. That's 2 of 7 links.
    Was the duchess involved alone? > No.
    Did the duchess act alone? > Did someone help the duchess? No.
    """)
  expect verdict(samples.cracked_statue(), "Did the maid read the book alone?")
    == "Yes, but that's irrelevant"
}

test "to have done it alone is to be the only one of whom she says yes" {
  story = plot.generate(each(0..12))
  kind = each(Noun.person, Noun.animal)
  for deed in ["touch something", "open something", "see something", "escape", "scare someone"] {
    doers =
      story.cast(kind).filter(who => verdict(story, "Did the {who} {deed}?").starts_with("Yes"))
    for who in doers {
      expected = if doers.size == 1 { verdict(story, "Did the {who} {deed}?") } else { "No" }
      expect (who, deed, verdict(story, "Did the {who} {deed} alone?")) == (who, deed, expected)
    }
  }
}
