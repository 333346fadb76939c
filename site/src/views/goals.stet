// How many titles a branch has of each subject.
import ../draw/colors
import ../rules/network { Branch }
import ../service/holdings
import ../state/world
import ./swatch { Swatch }
import ./wording

pub view Goals(branch: Branch) {
  <h3>"Its titles"</h3>
  <ol class="goals">
    for holding in holdings.of_branch(world.town.library, branch) key holding.subject {
      <li>
        <Swatch hex={colors.subject_hex(holding.subject)}/>
        <span class="progress">{wording.progress(holding)}</span>
      </li>
    }
  </ol>
}
