// The assumptions behind the calendar, for a farmer who wants to check them.
import ./barn { kilograms_in_a_bale }
import ./farm { tallest_grass }
import ./grass { percent_eaten }
import ./words { kilograms }

pub view Guide() {
  <section class="guide" aria-label="How the season is worked out">
    <p>
      <strong>"The round. "</strong>
      "The herd takes the paddocks in order, again and again. It passes by one that would be dry "
      "or shut up on any day of its turn, and so comes back sooner to all the others."
    </p>
    <p>
      <strong>"Strips. "</strong>
      "Each is as big as its share of the days, so for 5 days on 2 strips, the first has three fifths. "
      "It's fenced off to rest as soon as the herd leaves it. Cattle eat {percent_eaten(1)}% of "
      "an undivided paddock's grass and trample the rest. On two, three or four strips they eat "
      "{percent_eaten(2)}%, {percent_eaten(3)}% or {percent_eaten(4)}%."
    </p>
    <p>
      <strong>"Grass. "</strong>
      "What the herd leaves goes on growing, up to {kilograms(tallest_grass)} of dry matter a "
      "hectare above the stubble. That store carries it through any weeks when less grows than it eats."
    </p>
    <p>
      <strong>"Hay. "</strong>
      "June hay grows from 1 May to 10 June, and July hay from then to 20 July. The gate stays shut "
      "until the stubble has had its days of rest. A bale is {kilograms(kilograms_in_a_bale)}."
    </p>
    <p>
      <strong>"Feeding. "</strong>
      "The herd eats the grass first. If a stay falls short, it's grazed bare and hay makes up the "
      "rest, up to your share of that stay's need. That's rounded up to whole bales, which all leave "
      "the barn on its first day, and what's left of a bale is lost. Hay changes no dates, and never "
      "excuses unrested grass or a lack of water."
    </p>
    <p>
      <strong>"The barn. "</strong>
      "It starts with the bales carried over. A cut reaches it five days after mowing, on 15 June or "
      "25 July, and can be fed that day. After 30 September it must hold the herd's daily appetite "
      "for your weeks of winter, rounded up once to whole bales."
    </p>
  </section>
}
