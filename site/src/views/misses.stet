// How far each stake is from its true corner, and in a challenge, how far the rival's is.
import ../finish { Finish }
import ./figures { from_tenths }

const title = "How far each stake is from its corner"

pub view Misses(hers: Finish, rival: Finish?) {
  // It takes the focus, so that the keyboard can reach it below the speeches.
  <div class="misses" role="region" aria-label={title} tabindex="0">
    <table aria-label={title}>
      <thead>
        <tr>
          <th scope="col">"Knots off"</th>
          <th scope="col">"Yours"</th>
          if rival is not none { <th scope="col">"Rival's"</th> }
        </tr>
      </thead>
      <tbody>
        for i, miss in hers.misses key i {
          <tr>
            <td>"Stake {i + 1}"</td>
            <td>{from_tenths(miss)}</td>
            if rival is some(against) { <td>{from_tenths(against.misses[i])}</td> }
          </tr>
        }
      </tbody>
    </table>
  </div>
}
