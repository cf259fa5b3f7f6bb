// A made-up morning of heats, up to the moment that it's loaded. Nobody in it is real.
import ../share/pool { Heat, Spot }
import ../share/readings { Readings }
import ../share/ruling { Ruling }
import ../share/times { Time }
import ../share/words { Name, NoteText, Reason }

pub type Step =
  | heat(number: Heat, finishes: List<Time>)  // by lane, with a touchpad and watches that agree
  | enter(Spot, Readings)
  | propose(Spot, Time, Reason)
  | rule(Ruling, Reason)
  | note(Spot, NoteText)

// Each step comes with how many minutes ago it happened.
pub data SampleEvent { name: Name, start_list: Text, steps: List<(Int, Step)> }

pub fn events() -> List<SampleEvent> { [freestyle(), breaststroke(), medley()] }

const checked: Reason = "Readings checked against the order of finish"

// Maya was eighth until Priya's time was corrected.
fn freestyle() -> SampleEvent {
  (priya, zoe) = (Spot { heat: 2, lane: 6 }, Spot { heat: 3, lane: 6 })
  (maya, elin) = (Spot { heat: 2, lane: 2 }, Spot { heat: 1, lane: 4 })
  SampleEvent {
    name: "Women 100 m Freestyle",
    start_list: freestyle_list,
    steps: [
      (62, :heat(1, [6412, 6288, 6147, 6203, 6351, 6530])),
      (61, :rule(:confirm_heat(1), checked)),
      (59, :heat(2, [6244, 6118, 5987, 6042, 6096])),
      (59, :enter(priya, Readings { pad: 6179, watch_1: 6101, watch_2: 6104, watch_3: 6109 })),
      (58, :rule(:confirm_heat(2), checked)),
      (56, :heat(3, [6135, 6019, 5874, 5931, 6166, 6088])),
      (55, :rule(:confirm_heat(3), checked)),
      (52, :rule(:disqualify(zoe), "False start")),
      (51, :note(zoe, "Her coach has lodged a protest, and asks to see the starter's slip.")),
      (34, :rule(:reinstate(zoe), "Protest upheld. The starter's slip named the wrong heat")),
      (14, :propose(priya, 6104, "Soft touch. The touchpad is 0.75 s slower than the watches")),
      (13, :note(priya, "She glided in with a sore wrist. First aid has seen her.")),
      (9, :rule(:approve(priya), "All three watches and the finish judge agree")),
      (4, :note(maya, "Her coach came to the desk. She is first reserve, and should stay warm.")),
      (3, :propose(elin, 6196, "Her coach asks for the watches to be used")),
    ],
  }
}

const freestyle_list = """
  1, 1, Tilda Marsh, Fernhill Pike
  1, 2, Noor Haddad, Harbor Otters
  1, 3, Greta Novak, Kestrel Bay
  1, 4, Elin Sato, Northgate Herons
  1, 5, Bridie Walsh, Kestrel Bay
  1, 6, Cora Whitlock, Harbor Otters
  2, 1, Imani Cole, Northgate Herons
  2, 2, Maya Lindqvist, Harbor Otters
  2, 3, Sofia Brandt, Kestrel Bay
  2, 4, Hana Petrov, Fernhill Pike
  2, 5, Lucia Ferraro, Northgate Herons
  2, 6, Priya Raman, Fernhill Pike
  3, 1, Wren Ashby, Kestrel Bay
  3, 2, Amara Diallo, Harbor Otters
  3, 3, Isla Thornton, Northgate Herons
  3, 4, Keiko Moreau, Fernhill Pike
  3, 5, Freya Dunmore, Harbor Otters
  3, 6, Zoë Castellan, Kestrel Bay
  """

// A disqualification leaves Jonas and Mateo tied for the last place.
fn breaststroke() -> SampleEvent {
  (felix, ravi) = (Spot { heat: 2, lane: 5 }, Spot { heat: 1, lane: 6 })
  SampleEvent {
    name: "Men 100 m Breaststroke",
    start_list: breaststroke_list,
    steps: [
      (44, :heat(1, [7421, 7236, 7015, 7108, 7190])),
      (44, :enter(ravi, Readings { watch_1: 7512, watch_2: 7518, watch_3: 7509 })),
      (43, :note(ravi, "The lane 6 touchpad didn't fire. It was replaced before heat 2.")),
      (42, :rule(:confirm_heat(1), checked)),
      (39, :heat(2, [7236, 7064, 6832, 6907, 6988, 7152])),
      (38, :rule(:confirm_heat(2), checked)),
      (27, :rule(:disqualify(felix), "Touched with one hand at the turn")),
      (26, :note(felix, "Seen by the turn judge, and confirmed by the chief inspector.")),
    ],
  }
}

const breaststroke_list = """
  1, 1, Owen Pryce, Kestrel Bay
  1, 2, Jonas Ekberg, Harbor Otters
  1, 3, Tomas Reyes, Fernhill Pike
  1, 4, Idris Bello, Northgate Herons
  1, 5, Callum Frost, Harbor Otters
  1, 6, Ravi Menon, Northgate Herons
  2, 1, Mateo Quill, Kestrel Bay
  2, 2, Anton Varga, Fernhill Pike
  2, 3, Leo Hartigan, Northgate Herons
  2, 4, Kofi Amankwah, Harbor Otters
  2, 5, Felix Oyama, Kestrel Bay
  2, 6, Sami Rautio, Fernhill Pike
  """

// This is still being swum, so there's work for the referee and for an operator.
fn medley() -> SampleEvent {
  SampleEvent {
    name: "Women 200 m Medley",
    start_list: medley_list,
    steps: [
      (8, :heat(1, [15_843, 15_412, 15_108, 15_276, 15_690])),
      (6, :rule(:confirm_heat(1), checked)),
      (1, :heat(2, [15_530, 15_047, 14_762, 14_915, 15_351])),
    ],
  }
}

const medley_list = """
  1, 1, Cora Whitlock, Harbor Otters
  1, 2, Bridie Walsh, Kestrel Bay
  1, 3, Imani Cole, Northgate Herons
  1, 4, Tilda Marsh, Fernhill Pike
  1, 5, Noor Haddad, Harbor Otters
  2, 1, Elin Sato, Northgate Herons
  2, 2, Maya Lindqvist, Harbor Otters
  2, 3, Hana Petrov, Fernhill Pike
  2, 4, Greta Novak, Kestrel Bay
  2, 5, Wren Ashby, Kestrel Bay
  3, 2, Amara Diallo, Harbor Otters
  3, 3, Isla Thornton, Northgate Herons
  3, 4, Sofia Brandt, Kestrel Bay
  3, 5, Keiko Moreau, Fernhill Pike
  """
