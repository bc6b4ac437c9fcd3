import avatar { Avatar }
import ../../src/credits { Credit }

pub view CreditList(credits: [Credit], ...ol) {
  <ol class="credits" ...>
    for credit in credits {
      <li>
        <Avatar name={credit.designer} aria-hidden="true"/>
        <p>
          <a href="/entries/{credit.number}">{credit.title}</a> <span class="muted">
            " by {credit.designer}"
          </span>
        </p>
      </li>
    }
  </ol>
}
