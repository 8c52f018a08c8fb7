// A class, as one of its students sees it.
import /src/overview { StudentOverview }

pub view StudentClass(overview: StudentOverview) {
  <title>{overview.name}</title>
  <header><hgroup><h1>{overview.name}</h1><p>"Taught by {overview.teacher}"</p></hgroup></header>
}
