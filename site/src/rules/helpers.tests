// Balconies, pictures and steps that the tests share. Their lines are in shapes.tests.
import json
import ./block { Balcony, balconies }
import ./edition { SavedEdition }
import ./picture { Picture }
import ./saved { SavedRumor, replay, saved_rumors }
import ./session { Grip, Session }
import ./tale { Tale }

pub const space = Grip.key("Space")
pub const five_doodles: Str = embed "keepsakes/doodles.json"

// A mark on 1A, which has taken no steps.
pub const waiting_rumor = SavedRumor {
  bay: 0,
  floor: 1,
  line: [(9.0, -150.0), (50.0, -160.0)],
  runs: [],
}

// The balcony with this number on its door, such as "3C".
pub fn flat(number: Str) -> Balcony {
  balconies.first_where(it => it.number() == number) else panic("nobody lives there")
}

// Chooses a balcony by a generated number.
pub fn any_flat(choice: u8, among: [Balcony] = balconies) -> Balcony {
  among[Int(choice) % among.size]
}

// A picture of one rumor, which has gone this far.
pub fn picture_of(tale: Tale, distance: Size) -> Picture {
  var picture = Picture()
  picture.whisper(tale)
  picture.set_off()
  picture.creep(distance)
  picture
}

// A picture as JSON with no stamps, which is how an older version saves it.
pub fn as_json(picture: Picture) -> Text {
  json.encode(SavedEdition { rumors: saved_rumors(picture) })
}

pub fn opened(text: Str) -> Picture { replay(json.decode<SavedEdition>(text).rumors) }

// The first rumor's route, with each guest's number.
pub fn numbered_way(picture: Picture) -> Text {
  tale = picture.rumors[0].tale
  stops = List.filled_by(tale.tellings.size, hop => {
    number = tale.guest_hops.find(hop).map(place => "#{place + 1}") else ""
    "{tale.tellings[hop].balcony.number()}{number}"
  })

  stops.join(" ")
}

// One hold, and a moment with nothing held.
pub fn run_for(edit session: Session, time: Size) {
  session.hold(space)
  session.advance(time)
  session.let_go(space)
  session.advance(1)
}
