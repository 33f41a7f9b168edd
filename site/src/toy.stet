// Pictures of the figures.
import ../../share/catalog { Color }
import ../../src/characters { Character }

// A square that's as wide as its parent lets it be. The name is always written beside it.
pub view Portrait(character: Character) {
  <span class="portrait toy-{character.color.name}">
    if character.photo_id is some(photo_id) {
      <img src="/photos/{character.listing_id}/{photo_id}" alt="" loading="lazy"/>
    } else {
      <Toy color={character.color} position={character.position}/>
    }
  </span>
}

// `position` is the character's place in its set. It picks the ears, so that neighbors differ in
// more than their color.
pub view Toy(color: Color, position: Int) {
  <svg class="toy toy-{color.name}" viewBox="0 0 100 110" aria-hidden="true">
    <ellipse class="shadow" cx="50" cy="104" rx="24" ry="3.5"/>
    <g class="coat">
      match position % 5 {
        0 => <path d="M21 42Q15 22 22 10q16 4 23 17zM79 42q6-20-1-32-16 4-23 17z"/>
        1 => <path d="M32 32Q22 3 35 2t11 28zM68 32Q78 3 65 2T54 30z"/>
        2 => <path d="M33 39a12 12 0 1 1 8-13zM67 39a12 12 0 1 0-8-13z"/>
        3 => <path d="M50 24Q32 24 31 8q17-2 19 16Q52 6 69 8 68 24 50 24z"/>
        else => <path d="M28 30Q6 34 7 66q14 4 18-14zM72 30q22 4 21 36-14 4-18-14z"/>
      }
      <path d="M37 74Q21 82 27 90q5 1 8-4v13q6 6 13 0h4q7 6 13 0V86q3 5 8 4 6-8-10-16z"/>
      <ellipse cx="50" cy="50" rx="32" ry="28"/>
    </g>
    <ellipse class="face" cx="50" cy="54" rx="23" ry="18"/>
    <ellipse class="face" cx="50" cy="88" rx="7" ry="6"/>
    <path class="cheeks" d="M35 60h.1M65 60h.1"/>
    <path class="eyes" d="M40 52v2M60 52v2"/>
    <path class="mouth" d="M46 59q4 4 8 0"/>
  </svg>
}
