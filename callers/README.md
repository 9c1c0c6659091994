# Checking the package from outside
A user's release checks the package's generic code again for their own types, and proves again each claim that they rely on. That can fail when everything passes inside this project. So five scripts check the package from outside, and this folder has the programs that they release. Each program says at its top what it checks.

| The question | The script | What it releases |
|-|-|-|
| Do the examples work as shown? | [test/examples.sh](../test/examples.sh) | Each example in the package's README.md, and the demo |
| Can a program rely on what each call promises? | [test/callers.sh](../test/callers.sh) | claims_each_call.stet, claims_named_switch.stet, claims_table_switch.stet, and no_panic_table.stet in three forms |
| Can it use its own types, rule out panics throughout, and rely on the promises about several calls? | [slow/callers.sh](../slow/callers.sh) | own_types.stet, no_panic_unnamed.stet, no_panic_named.stet and claims_several_calls.stet |
| Can a library for another language pass on the package's types? | [test/python.sh](../test/python.sh) | python_exports.stet |
| Is every claim proved for any importer, even one that no program here relies on? | [slow/publish.sh](../slow/publish.sh) | The package itself |

Only time decides a script's folder. `stet test --scripts` runs those in test/, side by side. Those in slow/ can take over a minute each, so run them by hand from the project's top, after changing a claim, a spec function or any generic code.

The first four begin with [project.sh](project.sh), which makes a new project and adds the package to it, as a user would. To add a program, name it for what it checks, release it from one of the two callers.sh scripts, and list it above.
