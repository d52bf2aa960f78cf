name,engine,grade,turns
Tom Ash,Jinty,fireman,6
