# settle

Blocks a script until conditions on already running processes have held for a stated time.
