// Where a team's credit has gone.
import icons { Icon }
import ../../share/stages { Round }
import ../../share/volumes
import ../../src/pledges { Wallet }

pub view WalletCard(wallet: Wallet, round: Round) {
  <article class="card stack wallet wide">
    <h2>"{wallet.team_name} holds {volumes.show(wallet.credit)}"</h2>
    <div class="gauge" aria-hidden="true">
      <span class="charged" style.flex-grow="{wallet.charged}"></span>
      <span class="pledged" style.flex-grow="{wallet.standing}"></span>
      <span class="ours" style.flex-grow="{wallet.sealed}"></span>
      <span style.flex-grow="{wallet.free}"></span>
    </div>
    <dl class="legend">
      if round is :rescue {
        <Amount tone="charged" label="Paid for kept lots" amount={wallet.charged}/>
        <Amount tone="pledged" label="Standing on short lots" amount={wallet.standing}/>
      }
      <Amount tone="ours" label="Sealed this round" amount={wallet.sealed}/>
      <Amount tone="free" label="Free to pledge" amount={wallet.free}/>
    </dl>
    <p class="muted seal">
      <Icon name={icons.lock}/>"Only your team can see these pledges until the round closes."
    </p>
  </article>
}

view Amount(tone: Literal, label: Str, amount: Int) {
  <div>
    <dt><span class="swatch {tone}"></span>{label}</dt>
    <dd>{volumes.show(amount)}</dd>
  </div>
}
