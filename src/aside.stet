// A line that answers something that has happened. Its first three iambs say what, and the songbook
// has a cry of joy or woe to finish it in any rhyme.

pub data Aside { is_glad: Bool, openings: List<Text> }  // Any one of the openings will do.

pub table Occasion | is_glad: Bool | openings: Str {
  more_time        | true          | "Another coin! For me?/You've bought me further time!/More time, more time to sing!"
  encore           | true          | "An encore, love? For me?/I died, and live again!"
  leaving          | false         | "You're leaving me so soon?/You have to go, you say?/So that's my notice, then."
  staying          | true          | "You mean to stay with me?/Not leaving after all!"
  flattery         | true          | "Such tender words, to me?/You flatter me, my love!/Say that again, my dear!"
  apology          | true          | "Forgiven, love, of course!/You're sorry? Say no more."
  insult           | false         | "You wound me to the bolts./Such words, and from my love!/I'm only tin, you know."
  rival            | false         | "You speak of them to me?/A rival! Yes, I knew./So there is someone else."
  question         | true          | "You ask? The answer's love./Don't ask; I only rhyme./A question! And for me?"
  chatter          | true          | "You spoke! You spoke to me!/I hang on every word./Go on, I love your voice."
}

pub fn Occasion.aside(self) -> Aside {
  Aside { is_glad: @is_glad, openings: @openings.split('/').map(opening => copy opening) }
}
