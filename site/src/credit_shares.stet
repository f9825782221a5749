// How the storage was divided, which everyone may see.
import ../../share/volumes
import ../../src/board { Board }

pub view CreditShares(board: Board) {
  live largest = board.accounts.map(account => account.credit).max() else 0

  <h2>
    "Room for {volumes.show(board.summary.storage)} of {volumes.show(board.summary.volume)} a day"
  </h2>
  <ul class="shares" aria-label="Each team's credit">
    for account in board.accounts {
      <li>
        <span class="holder">{account.team}</span>
        <span class="bar" aria-hidden="true">
          <span style.flex-grow="{account.credit}"></span>
          <span style.flex-grow="{@largest - account.credit}"></span>
        </span>
        <span class="credit">{volumes.show(account.credit)}</span>
      </li>
    }
  </ul>
}
