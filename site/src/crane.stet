// Draws the crane, and the band that hangs from it.
import math { pi }
import ./labels
import ./layout
import ./player
import ./studio

const confetti_count = 28

pub view Crane() {
  live section = player.spot?.section
  live altitude = if @section is some(index) {
    layout.altitude(studio.sections, index, player.beats_in)
  } else {
    0.0
  }

  <p class="sign"><span>{labels.summary(studio.sections, studio.current.tempo)}</span></p>
  <div class="crane" aria-hidden="true">
    <div class="mast"></div>
    <div class="jib"></div>
    <svg class="stays" viewBox="0 0 100 10" preserveAspectRatio="none">
      <path d="M4 10 100 0 55 10"/>
    </svg>
    <Cab/>
    <div class="hoist" class.resting={not player.is_playing} style.bottom="{@altitude}rem">
      <Band/>
      if @section is some(index) and index > 0 and studio.sections[index].part is not :bridge(_) {
        <Confetti key={index}/>
      }
    </div>
  </div>
}

view Cab() {
  <svg class="cab" viewBox="0 0 96 88">
    <path class="steel" d="M37 34 48 4l11 30M43 18h10"/>
    <path class="rope" d="M48 4 84 33"/>
    <circle class="beacon" cx="48" cy="3" r="3"/>
    <path fill="#8d87b5" d="M68 44h7v26h-7zM76 44h7v26h-7zM84 44h7v26h-7z"/>
    <path class="paint" d="M22 54h39v30H26l-8-12z"/>
    <path fill="#bfeaff" d="M25 58h17v14H22z"/>
    <path fill="#1a1430" d="M29 72a6 5 0 0 1 12 0z"/>
    <circle fill="#1a1430" cx="35" cy="64" r="3"/>
  </svg>
}

view Band() {
  // This is 0 on each beat, and 1 halfway to the next.
  live bounce = (pi * (player.playhead else 0.0)).sin().abs()

  <svg class="band" viewBox="0 0 120 92">
    <path class="rope" d="M3 86V24L60 8l57 16v62"/>
    <path class="paint" d="M54 0h12v7l-6 5-6-5z"/>
    <Musician x={24.0} lift={3.0 * @bounce} skin="#c98b5e" shirt="#7fd6ff">
      <g transform="rotate({-22.0 - 10.0 * @bounce} 0 -20)">
        <path stroke="#f7f2e8" stroke-width="2.5" d="M0-20h20"/>
        <ellipse fill="#e5484d" cx="-3" cy="-20" rx="8" ry="5.5"/>
      </g>
    </Musician>
    <Musician x={59.0} lift={6.0 * @bounce} skin="#8a5a3c" shirt="#ff9ccb">
      <path class="limb" stroke="#8a5a3c" d="M6-30l7-5 2 {-7.0 - 4.0 * @bounce}M-6-29l-4 4-1-8"/>
      <circle fill="#f7f2e8" cx="-10" cy="-37" r="2.6"/>
    </Musician>
    <Musician x={94.0} lift={1.5 * @bounce} skin="#f0c39b" shirt="#9be8a8">
      <path class="stick" d="M-6-25l-10 {2.0 - 12.0 * @bounce}M6-25l10 {-14.0 + 8.0 * @bounce}"/>
    </Musician>
    <path class="rope" d="M110 86V57"/>
    <ellipse class="paint" cx="110" cy="57" rx="7" ry="1.5"/>
    <circle fill="#f7f2e8" stroke="#e5484d" stroke-width="3" cx="94" cy="75" r="10"/>
    <rect class="paint" y="86" width="120" height="6" rx="1.5"/>
    <path stroke="#1a1430" stroke-width="3" stroke-dasharray="6" d="M3 89h114"/>
  </svg>
}

// A figure in a hard hat, with its feet at the origin. Its children are what it holds.
view Musician(x: F64, lift: F64, skin: Literal, shirt: Literal, children: view()) {
  <g transform="translate({x} {86.0 - lift})">
    <path class="limb" stroke="#d9d4f5" d="M-4-1l1-16M4-1 3-17"/>
    <rect fill={shirt} x="-7" y="-33" width="14" height="19" rx="5"/>
    <circle fill={skin} cy="-39" r="6"/>
    <path stroke="#1a1430" stroke-width="2.4" d="M-5-38.5h4.5M0.5-38.5H5"/>
    <path class="paint" d="M-8.5-40.5v-2h2a6.5 6.5 0 0 1 13 0h2v2z"/>
    children()
  </g>
}

// The odd multiples scatter the pieces, with no need for random numbers.
view Confetti() {
  for piece in 0..confetti_count {
    <i class="confetti" style.--angle="{piece * 137}deg" style.--reach="{3 + piece * 3 % 5}rem"></i>
  }
}
