import ./changes as diff
import ./samples { one_school, roster_of }

test "each action on each table gets a file, numbered in order" {
  after = roster_of([`schools S1,"Oak"`, "schools S2,Elm", "schools S3,Ash", "classes C1,S1,Art"])
  expect files(diff.between(one_school(), after)) == [
    File { name: "01-add-schools.csv", text: "id,name\nS2,Elm\nS3,Ash\n" },
    File { name: "02-change-schools.csv", text: "id,name\nS1,\"\"\"Oak\"\"\"\n" },
    File { name: "03-withdraw-enrollments.csv", text: "id,class_id,pupil_id\nE1,C1,P1\n" },
    File {
      name: "04-withdraw-pupils.csv",
      text: "id,school_id,given_name,family_name,grade\nP1,S1,Ann,Lee,3\n",
    },
  ]
}
