// How the storage was divided, and what each team has left of it, which everyone may see.
import ../../share/volumes
import ../../src/board { Board }

pub view CreditShares(board: Board) {
  live largest = board.accounts.map(account => account.credit).max() else 0
  live is_open = board.total_left is not none

  <h2>
    "Room for {volumes.show(board.summary.storage)} of {volumes.show(board.summary.volume)} a day"
  </h2>
  <ul class="shares" aria-label="Each team's credit">
    for account in board.accounts {
      <li>
        <span class="holder">{account.team}</span>
        <span class="bar" aria-hidden="true">
          if @is_open {
            <span style.flex-grow="{account.left}"></span>
            <span class="used" style.flex-grow="{account.credit - account.left}"></span>
          } else {
            <span style.flex-grow="{account.credit}"></span>
          }
          <span style.flex-grow="{@largest - account.credit}"></span>
        </span>
        <span class="credit">
          if @is_open {
            "{account.left.with_commas()} of {volumes.show(account.credit)} left"
          } else {
            {volumes.show(account.credit)}
          }
        </span>
      </li>
    }
  </ul>
  if board.total_left is some(total) {
    <p class="total-left">
      <strong>"The teams have {volumes.show(total)} left in all."</strong>
      " "
      <span class="muted">"This round's sealed pledges aren't counted."</span>
    </p>
  }
}
