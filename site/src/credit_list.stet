import avatar { Avatar }
import ../../src/credits { Credit }
import /share/byline { parts_of }
import ./designer { Designer }

pub view CreditList(credits: [Credit], ...ol) {
  <ol class="credits" ...>
    for credit in credits {
      <li>
        <Avatar name={parts_of(credit.designer).0} aria-hidden="true"/>
        <p>
          <a href="/entries/{credit.number}">{credit.title}</a> <span class="muted">
            " by "<Designer byline={credit.designer}/>
          </span>
        </p>
      </li>
    }
  </ol>
}
