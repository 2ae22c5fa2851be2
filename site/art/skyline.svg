<svg xmlns="http://www.w3.org/2000/svg" viewBox="0 0 720 200">
  <path fill="#74386b" d="M0 200V82h40V28h30V59h60V109h40V118h30V50h60V18h50V92h30V85h50V15h40V87h30V117h40V18h50V96h50V81h40V40h50V109h30V200z"/>
  <path fill="#35204d" d="M0 200V116h50V122h60V163h50V109h40V88h40V124h40V128h50V106h40V98h60V94h30V98h60V123h40V143h30V89h60V163h50V87h20V200z"/>
  <path stroke="#ffcf87" stroke-width="3" opacity=".6" d="M7 163v5M37 137v5M37 150v5M57 130v5M57 156v5M87 156v5M97 130v5M97 156v5M127 171v5M147 184v5M167 156v5M187 143v5M187 156v5M207 96v5M207 148v5M217 148v5M227 122v5M247 132v5M267 132v5M307 136v5M307 188v5M317 149v5M317 188v5M337 166v5M347 114v5M347 140v5M377 119v5M377 145v5M387 106v5M387 119v5M387 184v5M407 119v5M437 141v5M447 128v5M467 106v5M487 158v5M497 119v5M497 132v5M497 145v5M507 158v5M527 170v5M527 183v5M547 131v5M617 162v5M637 123v5M637 149v5M637 162v5M637 175v5M657 184v5M667 171v5M667 184v5M677 184v5M687 171v5"/>
</svg>
