// How to play.
import widgets/dialog
import ./woods { Wood }

pub view Help(on.close) {
  <dialog.Dialog class="help" aria-label="The rules" on.close={on.close()}>
    <h2 tabindex="-1" autofocus>"How to move a stork's nest"</h2>
    <ol>
      <li>
        <b>"Lift. "</b>
        "A stick's tag gives its weight. Hook it to the scale, and that also weighs all that rests on it, directly or through other sticks."
      </li>
      <li>
        <b>"Draw. "</b>
        "Work out which sticks make up the total, and mark them on its card."
      </li>
      <li>
        <b>"Dismantle. "</b>
        "Take the sticks one at a time. If anything still rests on the one that you take, the nest spills."
      </li>
    </ol>
    <Example/>
    <h3>"You never have to guess"</h3>
    <p>
      "Lift the sticks with ribbons first. After that, lift a stick only if it could still be either above or below some other one. Your lifts will then be enough."
    </p>
    <p>
      "They may not show every crossing, but you only need a safe order. A stick that stayed down can't be resting on one that came up, and nor can the one on the hook."
    </p>
    <ul>
      <li>
        "Count the lifts that carried each stick, leaving out its own, and take the sticks from most to fewest."
      </li>
      <li>"In a tie, a stick that you hooked goes before one that you didn't."</li>
      <li>
        "If the readings together still add up in more than one way, take only a stick that's safe whichever way is right, even if it's out of turn. It's safe if no stick that's left could be resting on it."
      </li>
    </ul>
    <h3>"Have your order checked"</h3>
    <p class="planning">
      "Put sticks in order under \"Your plan\". Each is checked against those that would still be in the nest at its turn. It's Blocked if you've drawn one of them on it, and Unsure if one of them isn't ruled out by a card that adds up. Check your sums means that the readings could add up another way, with one on it. Otherwise it's Safe, and with the scale away, \"Follow the plan\" takes it for you."
    </p>
    <p class="planning">
      "Once every card adds up, try two sticks in both orders. If whichever goes first names the other, either could be on top, so those two are still in doubt."
    </p>
    <h3>"Catch a slip"</h3>
    <p class="slips">
      "With the scale away, turn on \"Ask before a spill\". A stick that would be Safe at the head of your plan still comes away at once. Choosing any other asks first, and names the sticks that could fall. That goes by your notebook, and can't see under the moss. It costs no feather."
    </p>
    <footer><button class="primary" on.click={on.close()}>"Back to the roof"</button></footer>
  </dialog.Dialog>
}

view Example() {
  <figure>
    <svg viewBox="0 0 170 100" role="img" aria-label="D lies across B and C, which both lie on A">
      <Beam wood={:alder} weight={3} x={5} y={68} width={160}/>
      <Beam wood={:birch} weight={5} x={15} y={36} width={60}/>
      <Beam wood={:cedar} weight={11} x={95} y={36} width={60}/>
      <Beam wood={:dogwood} weight={20} x={30} y={4} width={110}/>
    </svg>
    <figcaption>
      "Here B reads 5 + 20 = 25, and A reads 3 + 5 + 11 + 20 = 39. D counts once, though it rests on A by two routes."
    </figcaption>
  </figure>
}

view Beam(wood: Wood, weight: Int, x: Int, y: Int, width: Int) {
  <rect
    x={x}
    y={y}
    width={width}
    height="30"
    rx="13"
    fill={wood.color}
    stroke="#4a3220"
    stroke-width="2"
  />
  <text x={x + width / 2} y={y + 20} text-anchor="middle" font-weight="700">
    "{wood.letter} {weight}"
  </text>
}
