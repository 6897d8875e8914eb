// What a voice says when it's doubted. Each of a life's three doubts has lines of its own, so none
// is heard twice. Any of them may be the first that its voice gives, and none tells a motive.
import ../rules/doubt { Finding }
import ../rules/voices { Voice }

pub table line(voice: Voice, finding: Finding, earlier_doubts: Int) -> Str {
  :blood | :caught  | 0 => "Me, of course. Did you expect a cuckoo to build its own?"
  :blood | :caught  | 1 => "Guilty. Those words were lying in a nest, unguarded."
  :blood | :caught  | _ => "Good. You have my eye for an egg that does not belong."
  :blood | :wronged | 0 => "Your own blood, in its own feathers. Do without me, then."
  :blood | :wronged | 1 => "Every word of that was mine. I do not offer twice."
  :blood | :wronged | _ => "I came to you bare, and you flinched. Keep your suspicion."
  :reed  | :caught  | 0 => "Oh, it is only me. I never could do the accent."
  :reed  | :caught  | 1 => "It is me, and I am ashamed. It did not even fit my beak."
  :reed  | :caught  | _ => "You have found me out. Well, we did teach you to look twice."
  :reed  | :wronged | 0 => "It is me, just as I am. Never mind. Forget that I spoke."
  :reed  | :wronged | 1 => "Those were my own words, and my best. I will put them away."
  :reed  | :wronged | _ => "After all those gnats, you have to ask? No, leave it now."
}
